// The editors' commands. They work whether or not the worker is running.
import error
import io
import ./display
import ./fresh
import ./journal { Entry, Journal }
import ./leader
import ./publisher
import ./story { Change, Refusal }

fn record(folder: Path, decide: fn(Journal) -> Entry?) {
  var journal = Journal.new(folder)
  _ = journal.record(decide)
}

// Returns the entry for an editor's change. One that ends a running trial keeps its newest counts.
fn change_entry(folder: Path, journal: Journal, id: Str, change: Change) -> Entry {
  final = if ends_trial(journal, id, change) {
    fresh.read_newest(folder, journal, id)
  } else {
    none
  }

  Entry { at: Clock.now(), story: id, action: :change(change), fresh: final }
}

fn ends_trial(journal: Journal, id: Str, change: Change) -> Bool {
  item = journal.stories.get(id) else return false
  next = item.after(change) catch _ { return false }  // The journal gives the refusal.
  item.stage is :running(_) and next.stage is :ended(_)
}

pub fn submit(folder: Path, id: Str, headlines: List<Text>) {
  io.make_folders(folder)
  record(folder, _ => Entry { at: Clock.now(), story: id, action: :submit(headlines) })
}

// Returns only when no request that has this headline is still being sent.
pub fn withdraw(folder: Path, id: Str, number: Int) {
  claim if succeeds { publisher.lock_sending(folder) returned _ }
  claim before publisher.lock_sending(_, _) {
    any Journal.append(_, _, entry) returned _ {
      entry.story == id and entry.action == :change(:withdraw(number))
    }
  }

  record(folder, journal => {
    entry = change_entry(folder, journal, id, :withdraw(number))
    Entry { ..entry, leader: successor(journal, id, number) }
  })

  wait_for_request(folder)
}

// Returns the leader of the other candidates, if that headline is the one that stays.
fn successor(journal: Journal, id: Str, number: Int) -> Int? {
  item = try journal.stories.get(id)
  if not item.keeps(number) { return none }
  leader.leader_of((try journal.snapshots.get(id)).counts, item.candidates_without(number))
}

// Withdraws all of the story's headlines. It takes one entry, so a crash can't leave some of them.
pub fn cancel(folder: Path, id: Str) {
  claim Journal.append.calls.size <= 1
  claim if succeeds { publisher.lock_sending(folder) returned _ }
  claim before publisher.lock_sending(_, _) {
    any Journal.append(_, _, entry) returned _ {
      entry.story == id and entry.action == :change(:cancel)
    }
  }

  record(folder, journal => change_entry(folder, journal, id, :cancel))
  wait_for_request(folder)
}

// Waits out any request that the worker began before a withdrawal was recorded.
fn wait_for_request(folder: Path) {
  _lock = publisher.lock_sending(folder, publisher.request_timeout * 6) catch e {
    fail error.other("the withdrawal is recorded, but the worker may be sending the headline: {e}")
  }
}

pub fn override(folder: Path, id: Str, number: Int) {
  record(folder, journal => change_entry(folder, journal, id, :override(number)))
}

// Records nothing if the headline already has those words.
pub fn reword(folder: Path, id: Str, number: Int, words: Text) {
  record(folder, journal => {
    if journal.stories.get(id) is some(item) and item.has_words(number, words) { return none }
    Entry { at: Clock.now(), story: id, action: :change(:reword(number, words)) }
  })
}

// Describes one story with its counts, or else all of them without.
pub fn status(folder: Path, only: Text?) -> Text {
  var journal = Journal.new(folder)
  if only is some(id) {
    newest = journal.inspect(current => fresh.read_newest(folder, current, id))
    item = journal.stories.get(id) else fail Refusal.no_such_story
    return display.status_text(journal, id, item, newest?.counts else [])
  }

  journal.refresh()
  journal.stories.map((id, item) => display.status_text(journal, id, item, [])).join("")
}

// Describes one story with each headline's totals, and says which leads.
pub fn report(folder: Path, id: Str) -> Text {
  var journal = Journal.new(folder)
  newest = journal.inspect(current => fresh.read_newest(folder, current, id))
  item = journal.stories.get(id) else fail Refusal.no_such_story
  display.report_text(journal, id, item, newest)
}
