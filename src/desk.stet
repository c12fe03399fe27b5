// The editors' commands. They work whether or not the worker is running.
import error
import io
import printf
import ./fresh
import ./journal { Action, Count, Entry, Journal, Snapshot }
import ./leader { FairRates }
import ./publisher
import ./story { Refusal, Story }

fn record(folder: Path, id: Str, action: Action) {
  var log = Journal.new(folder)
  _ = log.record(current => {
    if repeats_words(current, id, action) { return none }
    final = if ends_trial(current, id, action) {
      fresh.read_newest(folder, current, id)
    } else {
      none
    }

    Entry {
      at: Clock.now(),
      story: id,
      action,
      leader: successor(current, id, action),
      fresh: final,
    }
  })
}

fn repeats_words(log: Journal, id: Str, action: Action) -> Bool {
  action is :change(:reword(number, words))
    and log.stories.get(id) is some(item)
    and item.has_words(number, words)
}

fn ends_trial(log: Journal, id: Str, action: Action) -> Bool {
  :change(change) = action else return false
  item = log.stories.get(id) else return false
  next = item.after(change) catch _ { return false }  // The journal gives the refusal.
  item.stage is :running(_) and next.stage is :ended(_)
}

// Returns the leader of the remaining candidates, if this withdraws the headline that stays.
fn successor(log: Journal, id: Str, action: Action) -> Int? {
  :change(:withdraw(number)) = action else return none
  item = try log.stories.get(id)
  if not item.keeps(number) { return none }
  leader.leader_of((try log.snapshots.get(id)).counts, item.candidates_without(number))
}

pub fn submit(folder: Path, id: Str, headlines: List<Text>) {
  io.make_folders(folder)
  record(folder, id, :submit(headlines))
}

// Returns only when no request that has this headline is still being sent.
pub fn withdraw(folder: Path, id: Str, number: Int) {
  claim if succeeds { publisher.lock_sending(folder) returned _ }
  claim before publisher.lock_sending(_, _) {
    any Journal.append(_, _, entry) returned _ {
      entry.story == id and entry.action == :change(:withdraw(number))
    }
  }

  record(folder, id, :change(:withdraw(number)))
  wait_for_request(folder)
}

// Withdraws all of the story's headlines. It takes one entry, so a crash can't leave some of them.
pub fn cancel(folder: Path, id: Str) {
  claim Journal.append.calls.size <= 1
  claim if succeeds { publisher.lock_sending(folder) returned _ }
  claim before publisher.lock_sending(_, _) {
    any Journal.append(_, _, entry) returned _ {
      entry.story == id and entry.action == :change(:cancel)
    }
  }

  record(folder, id, :change(:cancel))
  wait_for_request(folder)
}

// Waits out any request that the worker began before a withdrawal was recorded.
fn wait_for_request(folder: Path) {
  _lock = publisher.lock_sending(folder, publisher.request_timeout * 6) catch e {
    fail error.other("the withdrawal is recorded, but the worker may be sending the headline: {e}")
  }
}

pub fn override(folder: Path, id: Str, number: Int) {
  record(folder, id, :change(:override(number)))
}

pub fn reword(folder: Path, id: Str, number: Int, words: Text) {
  record(folder, id, :change(:reword(number, words)))
}

// Describes one story with its counts, or else all of them without.
pub fn status(folder: Path, only: Text?) -> Text {
  var log = Journal.new(folder)
  if only is some(id) {
    newest = refresh_with_counts(folder, edit log, id)
    item = log.stories.get(id) else fail Refusal.no_such_story
    return describe(log, id, item, newest?.counts else [])
  }

  log.refresh()
  log.stories.map((id, item) => describe(log, id, item, [])).join("")
}

// Describes one story with each headline's totals, and says which leads.
pub fn report(folder: Path, id: Str) -> Text {
  var log = Journal.new(folder)
  newest = refresh_with_counts(folder, edit log, id)
  item = log.stories.get(id) else fail Refusal.no_such_story
  heading(log, id, item) + describe_totals(item, newest)
}

// Reads the journal, and returns the story's newest counts as of the same moment.
fn refresh_with_counts(folder: Path, edit log: Journal, id: Str) -> Snapshot? {
  var newest: Snapshot? = none
  _ = log.record(current => {
    newest = fresh.read_newest(folder, current, id)
    none
  })

  newest
}

pub fn describe_stage(stage: story.Stage) -> Text {
  match stage {
    :queued => "queued"
    :starting => "starting"
    :running(since) => "running since {since}"
    :ended(:winner(number)) => "headline {number} won"
    :ended(:overridden(some(number))) => "editor's override, headline {number} stays"
    :ended(:overridden(none)) => "editor's override, no headline is left"
    :ended(:no_clear_difference(number)) => "no clear difference, headline {number} stays"
  }
}

fn describe(log: Journal, id: Str, item: Story, counts: [Count]) -> Text {
  heading(log, id, item) + headline_lines(item, number => position_lines(counts, number))
}

fn describe_totals(item: Story, newest: Snapshot?) -> Text {
  if newest is some(snapshot)
      and snapshot.counts.any(count => count.views > 0 and item.has_headline(count.headline)) {
    without = snapshot.left_out.sorted().map(number => ", without server {number}").join("")
    rates = leader.fair_rates(snapshot.counts, item.candidates())
    lines = headline_lines(item, number => total_line(snapshot.counts, number, rates))
    return "  counted at {snapshot.at}{without}\n{lines}"
  }

  "  nothing counted\n" + headline_lines(item, _ => "")
}

fn heading(log: Journal, id: Str, item: Story) -> Text {
  note = if item.needs_publishing() { " (not published yet)" } else { "" }
  var lines = "{printf.replace_control_chars(id)}: {describe_stage(item.stage)}{note}\n"
  if log.judged_without.get(id) is some(servers) {
    for number in servers.keys().sorted() { lines.add("  judged without server {number}\n") }
  }

  lines
}

// Each headline's line is followed by what `details` returns for its number.
fn headline_lines(item: Story, details: fn(Int) -> Text) -> Text {
  var lines = ""
  for index, text in item.texts {
    number = index + 1
    lines.add("  {number}. {standing(item, number).pad_end(9)}  ")
    lines.add("{printf.replace_control_chars(text)}\n{details(number)}")
  }

  lines
}

fn position_lines(counts: [Count], number: Int) -> Text {
  var lines = ""
  for count in counts.filter(count => count.headline == number) {
    lines.add("       position {count.position}: {count.clicks} of {count.views} clicked\n")
  }

  lines
}

fn total_line(counts: [Count], number: Int, rates: FairRates?) -> Text {
  own = counts.filter(count => count.headline == number)
  var line = "       {own.sum(count => count.clicks)} of {own.sum(count => count.views)} clicked"
  if rates?.percentage(number) is some(rate) { line.add(", fair rate {rate}") }
  if rates?.leader() == number { line.add(", leads") }
  line + "\n"
}

fn standing(item: Story, number: Int) -> Text {
  shown = item.shown()
  if shown.has(number) { return "{(100.0 / F64(shown.size)).to_fixed(0)}%" }
  if item.withdrawn.has(number) { return "withdrawn" }
  if item.retired.has(number) { "retired" } else { "0%" }
}
