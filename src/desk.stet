// The editors' commands. They work whether or not the worker is running.
import error
import io
import ./display
import ./fresh
import ./journal { Action, Entry, Journal, Snapshot }
import ./leader
import ./publisher
import ./story { Refusal }

fn record(folder: Path, id: Str, action: Action) {
  var log = Journal.new(folder)
  _ = log.record(current => {
    if repeats_words(current, id, action) { return none }
    final = if ends_trial(current, id, action) {
      fresh.read_newest(folder, current, id)
    } else {
      none
    }

    Entry {
      at: Clock.now(),
      story: id,
      action,
      leader: successor(current, id, action),
      fresh: final,
    }
  })
}

fn repeats_words(log: Journal, id: Str, action: Action) -> Bool {
  action is :change(:reword(number, words))
    and log.stories.get(id) is some(item)
    and item.has_words(number, words)
}

fn ends_trial(log: Journal, id: Str, action: Action) -> Bool {
  :change(change) = action else return false
  item = log.stories.get(id) else return false
  next = item.after(change) catch _ { return false }  // The journal gives the refusal.
  item.stage is :running(_) and next.stage is :ended(_)
}

// Returns the leader of the remaining candidates, if this withdraws the headline that stays.
fn successor(log: Journal, id: Str, action: Action) -> Int? {
  :change(:withdraw(number)) = action else return none
  item = try log.stories.get(id)
  if not item.keeps(number) { return none }
  leader.leader_of((try log.snapshots.get(id)).counts, item.candidates_without(number))
}

pub fn submit(folder: Path, id: Str, headlines: List<Text>) {
  io.make_folders(folder)
  record(folder, id, :submit(headlines))
}

// Returns only when no request that has this headline is still being sent.
pub fn withdraw(folder: Path, id: Str, number: Int) {
  claim if succeeds { publisher.lock_sending(folder) returned _ }
  claim before publisher.lock_sending(_, _) {
    any Journal.append(_, _, entry) returned _ {
      entry.story == id and entry.action == :change(:withdraw(number))
    }
  }

  record(folder, id, :change(:withdraw(number)))
  wait_for_request(folder)
}

// Withdraws all of the story's headlines. It takes one entry, so a crash can't leave some of them.
pub fn cancel(folder: Path, id: Str) {
  claim Journal.append.calls.size <= 1
  claim if succeeds { publisher.lock_sending(folder) returned _ }
  claim before publisher.lock_sending(_, _) {
    any Journal.append(_, _, entry) returned _ {
      entry.story == id and entry.action == :change(:cancel)
    }
  }

  record(folder, id, :change(:cancel))
  wait_for_request(folder)
}

// Waits out any request that the worker began before a withdrawal was recorded.
fn wait_for_request(folder: Path) {
  _lock = publisher.lock_sending(folder, publisher.request_timeout * 6) catch e {
    fail error.other("the withdrawal is recorded, but the worker may be sending the headline: {e}")
  }
}

pub fn override(folder: Path, id: Str, number: Int) {
  record(folder, id, :change(:override(number)))
}

pub fn reword(folder: Path, id: Str, number: Int, words: Text) {
  record(folder, id, :change(:reword(number, words)))
}

// Describes one story with its counts, or else all of them without.
pub fn status(folder: Path, only: Text?) -> Text {
  var log = Journal.new(folder)
  if only is some(id) {
    newest = refresh_with_counts(folder, edit log, id)
    item = log.stories.get(id) else fail Refusal.no_such_story
    return display.status_text(log, id, item, newest?.counts else [])
  }

  log.refresh()
  log.stories.map((id, item) => display.status_text(log, id, item, [])).join("")
}

// Describes one story with each headline's totals, and says which leads.
pub fn report(folder: Path, id: Str) -> Text {
  var log = Journal.new(folder)
  newest = refresh_with_counts(folder, edit log, id)
  item = log.stories.get(id) else fail Refusal.no_such_story
  display.report_text(log, id, item, newest)
}

// Reads the journal, and returns the story's newest counts as of the same moment.
fn refresh_with_counts(folder: Path, edit log: Journal, id: Str) -> Snapshot? {
  var newest: Snapshot? = none
  _ = log.record(current => {
    newest = fresh.read_newest(folder, current, id)
    none
  })

  newest
}
