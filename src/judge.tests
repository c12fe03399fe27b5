// These tests run the judge and the editors' commands on a fake disk. The helpers come first.
import io
import sim
import system { FakeDisk }
import tasks
import ./desk
import ./feed { Click, Event }

with Fs, Disk, FileInfo, FileControl = FakeDisk.new()

const policy = Policy { max_trials: 1, wait: 10s, duration: 10m, patience: 5m }

// Records that the publisher has accepted the story's newest shares.
fn accept(id: Str, at: Moment = Moment.epoch()) {
  var journal = Journal.new("trials")
  _ = journal.record(current => {
    Entry { at, story: id, action: :change(:confirm(current.stories[id].version, at)) }
  })
}

fn start_trial(headlines: List<Text>, server_count: Size, rules: Policy = policy) -> Judge {
  desk.submit("trials", "storm", headlines)
  accept("storm")
  var judge = Judge.new("trials", rules, server_count)
  judge.review([])
  accept("storm", Moment.from_ms(Clock.now().ms()))
  judge
}

fn Judge.review_and_save(edit self, polls: [(Size, PollResult)]) {
  @review(polls)
  @save_counts()
}

fn views(headline: Int, count: Size, at: Moment) -> List<Event> {
  List.filled_by(count, number => {
    view = "{at}-{headline}-{number}"
    Event.view(feed.View { story: "storm", view, at: at.ms(), headline, position: 1 })
  })
}

// Returns a click, after that delay, on each of the first of those views.
fn clicks(headline: Int, count: Size, at: Moment, delay: Duration = 0s) -> List<Event> {
  List.filled_by(count, number => {
    Event.click(Click { story: "storm", view: "{at}-{headline}-{number}", at: (at + delay).ms() })
  })
}

// Both headlines get 100 views, of which 5 and 8 are clicked.
fn close_race(at: Moment) -> List<Event> {
  views(1, 100, at) + views(2, 100, at) + clicks(1, 5, at) + clicks(2, 8, at)
}

// Headline 3 clearly loses to the other two.
fn rout(at: Moment) -> List<Event> {
  [1, 2, 3].flat_map(number => views(number, 100, at)) + clicks(1, 91, at) + clicks(2, 90, at)
}

// That headline gets so many clicks, and the other of the first two gets none.
fn streak(headline: Int, count: Size, at: Moment) -> List<Event> {
  views(1, 100, at) + views(2, 100, at) + clicks(headline, count, at)
}

// Returns a judge that has saved the counts of a close race.
fn count_close_race() -> Judge {
  var judge = start_trial(["A", "B", "C"], 1)
  at = Clock.now()
  _ = tasks.sleep(1m)
  events = close_race(at) + views(3, 100, at) + clicks(3, 9, at)
  judge.review_and_save([(0, :advanced(events, Clock.now()))])
  judge
}

type Ending = override | withdrawals | cancel

fn end_trial(ending: Ending) {
  match ending {
    :override => desk.override("trials", "storm", 1)
    :withdrawals => for number in 2..=3 { desk.withdraw("trials", "storm", number) }
    :cancel => desk.cancel("trials", "storm")
  }
}

fn status() -> Text { desk.status("trials", "storm") }

fn verdict_count() -> Int { io.read_text("trials/journal.jsonl").count(`"counts"`) }

// Returns the clicks and views that the report has for each headline.
fn totals() -> Text {
  report = desk.report("trials", "storm")
  lines = report.lines().filter(line => line.contains(" clicked"))
  lines.map(line => copy line.cut_text(" clicked").0.trim()).join(", ")
}

fn has_line(line: Str) -> Bool { desk.report("trials", "storm").contains("  {line}\n") }

// Returns the number of the headline whose two lines in the report have that text.
fn headline_with(text: Str) -> Int? {
  report = desk.report("trials", "storm")
  index = try report.lines()[2..].find_where(line => line.contains(text))
  1 + if report.contains("nothing counted") { index } else { index / 2 }
}

test "a trial that starts while the judge is held up keeps its first events" {
  desk.submit("trials", "storm", ["A", "B"])
  accept("storm")
  var judge = Judge.new("trials", policy, 1)
  judge.review([])

  // The publisher's task starts the trial, and the judge then waits, as it may for the journal.
  start = Clock.now()
  accept("storm", start)
  _ = tasks.sleep(2m)
  expect judge.needed_from() <= start - 2m
  judge.review([])
  expect judge.needed_from() == start - 2m
}

test "a waiting story's clicks are kept only while its trial could need them" {
  desk.submit("trials", "storm", ["A", "B"])
  var judge = Judge.new("trials", policy, 1)
  now = Clock.now()
  clicks = ["storm", "unknown"].map(story => Click { story, view: "v", at: now.ms() })
  judge.review([(0, :advanced(clicks.map(click => Event.click(click)), now))])
  _ = tasks.sleep(119s)
  judge.review([])
  expect judge.tracker.early_clicks.values() == [[clicks[0]]]
  if each(true, false) { desk.override("trials", "storm", 1) } else { _ = tasks.sleep(2s) }
  judge.review([])
  expect judge.tracker.early_clicks.all((_, kept) => kept.is_empty())
}

type Id = a | b | c | d
type Step = accept(Id) | withdraw(Id) | finish_oldest_trial
type Limit = Int where 1 <= it <= 2

test "a free slot goes to the first story submitted that the publisher has accepted" (
  steps: List<Step>,
  max_trials: Limit,
) {
  var queued = Id.all.map(id => copy id.name), accepted = Set<Text>(), admitted = List<Text>()
  for id in queued { desk.submit("trials", id, ["A", "B", "C"]) }
  var judge = Judge.new("trials", Policy { ..policy, max_trials }, 1)
  for step in steps {
    match step {
      :accept(id) => {
        accept(id.name)
        accepted.add(id.name)
      }
      // This makes a newer version, and it's enough that an older one was accepted.
      :withdraw(id) => desk.withdraw("trials", id.name, 1)
      :finish_oldest_trial => if not admitted.is_empty() {
        id = admitted.remove(0)
        desk.override("trials", id, 2)
        accept(id)
      }
    }

    while admitted.size < max_trials and queued.find_where(id => accepted.has(id)) is some(index) {
      admitted.push(queued.remove(index))
    }

    judge.review([])
    expect judge.journal.stories.all((id, item) => item.holds_slot == admitted.has(id))
  }
}

test "a server that's back decides nothing with just the first page of its backlog" {
  var judge = start_trial(["A", "B"], 2)
  at = Clock.now()
  _ = tasks.sleep(6m)
  seen = views(1, 5000, at) + views(2, 5000, at)
  judge.review([(0, :advanced(seen, Clock.now())), (1, :stalled(6m))])

  // B is far better, but its readers take longer to click.
  judge.review([(1, :advanced(clicks(1, 100, at, delay: 1s), at + 2s))])
  judge.review([(1, :advanced(clicks(2, 400, at, delay: 5s), Clock.now()))])
  expect desk.status("trials", none).starts_with("storm: headline 2 won (not published yet)\n  1. ")
}

type ServerIndex = Int where 0 <= it <= 2
type Loser = Int where 1 <= it <= 3
type Happening = nothing | loss(Loser) | time_up | restart | withdrawal(Loser) | override | cancel

// One server answers with all the events. Each of the others answers too, or has been left out.
data Round { source: ServerIndex, is_down: [Bool; 3], happening: Happening }

test "status names just the servers that were left out at a verdict, whatever comes after" (
  rounds: List<Round>,
) {
  impatient = Policy { ..policy, patience: 5s }  // This is less than a round.
  var judge = start_trial(["A", "B", "C", "D"], 3, impatient), missed = Set<Int>()
  for round in rounds {
    var events = List<Event>()
    at = Clock.now()
    match round.happening {
      :nothing => {}
      :loss(loser) => events = views(loser, 100, at) + views(4, 100, at) + clicks(4, 100, at)
      :time_up => _ = tasks.sleep(policy.duration)
      :restart => judge = Judge.new("trials", impatient, 3)
      :withdrawal(number) => desk.withdraw("trials", "storm", number)
      :override => desk.override("trials", "storm", 4) catch :was_withdrawn {}
      :cancel => desk.cancel("trials", "storm")
    }

    _ = tasks.sleep(policy.wait)
    var polls: List<(Size, PollResult)> = [(round.source, :advanced(events, Clock.now()))]
    down = [0, 1, 2].filter(index => index != round.source and round.is_down[index])
    for index in 0..3 {
      poll: PollResult = if down.has(index) { :stalled(6m) } else { :advanced([], Clock.now()) }
      polls.push((Size(index), poll))
    }

    before = verdict_count()
    judge.review(polls)
    if verdict_count() > before { missed.extend(down) }
    warnings = missed.keys().sorted().map(index => "  judged without server {index + 1}\n").join("")
    for shown in [desk.status("trials", none), status()] {
      expect (shown.cut('\n').1 else "").starts_with("{warnings}  1. ")
    }
  }
}

test "fresh counts have only the views whose waiting period is over, and say when they were taken" {
  sim.set_max_delay(0ms)  // The report has the exact time.
  var judge = start_trial(["A", "B", "C"], 1)
  at = Clock.now()
  _ = tasks.sleep(9s)
  judge.review_and_save([(0, :advanced(close_race(at) + close_race(at + 1s), Clock.now()))])
  expect has_line("nothing counted")
  _ = tasks.sleep(1s)
  judge.review_and_save([(0, :advanced([], Clock.now()))])
  _ = tasks.sleep(1m)
  judge.review_and_save([(0, :stalled(1m))])
  expect totals() == "5 of 100, 8 of 100, 0 of 0" and has_line("counted at {at + 10s}")
  expect status().contains("B\n       position 1: 8 of 100 clicked\n")
}

test "the earlier counts stay while a restarted worker catches up" {
  var judge = start_trial(["A", "B"], 1)
  at = Clock.now()
  _ = tasks.sleep(2m)
  judge.review_and_save([(0, :advanced(close_race(at) + close_race(at + 1m), Clock.now()))])
  earlier = desk.report("trials", "storm")
  _ = tasks.sleep(1m)
  judge = Judge.new("trials", policy, 1)
  judge.review_and_save([])
  judge.review_and_save([(0, :advanced(close_race(at), at + 1m))])
  expect desk.report("trials", "storm") == earlier and totals() == "10 of 200, 16 of 200"
  judge.review_and_save([(0, :advanced(close_race(at + 1m) + close_race(at + 2m), Clock.now()))])
  expect totals() == "15 of 300, 24 of 300"
}

test "the earlier counts stay, and name the servers that they lack, while those catch up" {
  sim.set_max_delay(0ms)  // The report has the exact time.
  var judge = start_trial(["A", "B"], 3)
  at = Clock.now()
  _ = tasks.sleep(6m)
  now = Clock.now()
  judge.review_and_save([(1, :advanced(close_race(at), now)), (2, :stalled(6m)), (0, :stalled(6m))])
  judge.review_and_save([(2, :advanced(clicks(1, 9, at), at + 1m))])
  expect totals() == "5 of 100, 8 of 100"
  expect has_line("counted at {now}, without server 1, without server 3")
  judge.review_and_save([(2, :advanced([], now))])
  expect totals() == "9 of 100, 8 of 100" and has_line("counted at {now}, without server 1")
}

test "a verdict's counts and fresh ones replace each other, even if the server is an hour late" {
  var judge = start_trial(["A", "B", "C"], 1)
  at = Clock.now()
  _ = tasks.sleep(1h)
  judge.review_and_save([(0, :advanced(views(1, 1, at), at + 1m))])
  judge.review([(0, :advanced(rout(at + 1m), at + 2m))])
  expect verdict_count() == 1 and totals() == "91 of 101, 90 of 100, 0 of 100"
  judge.review_and_save([(0, :advanced(close_race(at + 2m), at + 3m))])
  expect totals() == "96 of 201, 98 of 200, 0 of 100"
}

test "a new journal's trial doesn't get the counts of an old one with the same id" {
  var judge = start_trial(["A", "B"], 1)
  at = Clock.now()
  _ = tasks.sleep(1m)
  judge.review_and_save([(0, :advanced(close_race(at), Clock.now()))])
  io.remove("trials/journal.jsonl")
  _ = start_trial(["C", "D"], 1)
  expect has_line("nothing counted")
}

test "a trial that an editor ends keeps its newest counts for good" {
  var judge = count_close_race()
  at = Clock.now()
  _ = tasks.sleep(1m)

  // The worker saves once more before it hears of the ending.
  judge.review([(0, :advanced(close_race(at), Clock.now()))])
  end_trial(each(Ending.all))
  ended = desk.report("trials", "storm")
  judge.save_counts()
  expect totals() == "5 of 100, 8 of 100, 9 of 100"
  judge.review_and_save([])
  saved = fresh.load("trials")
  expect saved.trouble is none and saved.counts.trials.is_empty()
  expect desk.report("trials", "storm") == ended
}

test "withdrawing an editor's choice leaves the leader by the counts that were kept" {
  _ = count_close_race()
  desk.override("trials", "storm", 1)
  io.remove("trials/counts.json")
  desk.withdraw("trials", "storm", 1)
  expect has_line("3. 100%       C") and has_line("9 of 100 clicked, fair rate 9.00%, leads")
}

test "a restarted worker gives no verdict on the part of a trial that it has read again" {
  headlines: List<Text> = if each(true, false) { ["A", "B"] } else { ["A", "B", "C"] }
  var judge = start_trial(headlines, 1)
  at = Clock.now()
  _ = tasks.sleep(3m)
  (first, second) = (streak(1, 90, at), streak(2, 80, at + 1m))
  judge.review_and_save([(0, :advanced(first + second, at + 2m))])
  judge = Judge.new("trials", policy, 1)
  judge.review_and_save([(0, :advanced(first, at + 1m))])
  judge.review_and_save([])
  expect verdict_count() == 0 and totals().starts_with("90 of 200, 80 of 200")
  judge.review_and_save([(0, :advanced(second, at + 2m))])
  expect verdict_count() == 0
  judge.review([(0, :advanced(streak(2, 99, at + 2m), at + 3m))])
  expect has_line("1. retired    A") and totals().starts_with("90 of 300, 179 of 300")
}

test "a restarted worker gives its verdict just as it catches up, even that time is up" {
  var judge = start_trial(["A", "B"], 1)
  at = Clock.now()
  _ = tasks.sleep(5m)
  judge.review_and_save([(0, :advanced(close_race(at), at + 4m))])
  judge = Judge.new("trials", Policy { ..policy, duration: 1m }, 1)
  judge.review_and_save([(0, :advanced(close_race(at), at + 4m - 1ms))])
  expect verdict_count() == 0
  judge.review([(0, :advanced([], at + 4m))])
  expect status().starts_with("storm: no clear difference, headline 2 stays")
}

test "without a file of counts, a restarted worker waits for those of the last verdict" {
  var judge = start_trial(["A", "B", "C"], 1)
  at = Clock.now()
  _ = tasks.sleep(3m)
  pages = [streak(1, 90, at), streak(2, 80, at + 1m) + views(3, 200, at + 1m)]
  judge.review([(0, :advanced(pages[0] + pages[1], at + 2m))])
  if each(true, false) { io.save("trials/counts.json", "nonsense") }
  judge = Judge.new("trials", policy, 1)
  judge.review([(0, :advanced(pages[0], at + 1m))])
  expect verdict_count() == 1 and totals() == "90 of 200, 80 of 200, 0 of 200"
  judge.review([(0, :advanced(pages[1] + views(1, 900, at + 1m), at + 2m))])
  expect status().starts_with("storm: headline 2 won")
}

test "if the file of counts can't be read, verdicts wait only until the worker's own start" {
  _ = start_trial(["A", "B"], 1)
  at = Clock.now()
  _ = tasks.sleep(2m)
  io.make_folders("trials/counts.json")
  var judge = Judge.new("trials", policy, 1)
  judge.review([(0, :advanced(streak(1, 90, at), at + 1m))])
  expect verdict_count() == 0
  judge.review([(0, :advanced([], Clock.now()))])
  expect status().starts_with("storm: headline 1 won")
}

test "counts that are dated far in the future don't keep a trial from ending" {
  _ = count_close_race()
  var saved = fresh.load("trials").counts
  saved.trials["storm"].snapshot.horizon += 24h * 365
  saved.save("trials")
  var judge = Judge.new("trials", policy, 1)
  at = Clock.now()
  _ = tasks.sleep(1m)
  judge.review_and_save([(0, :advanced(streak(1, 90, at), Clock.now()))])
  expect verdict_count() == 0
  _ = tasks.sleep(policy.duration)
  judge.review_and_save([(0, :advanced([], Clock.now()))])
  expect status().starts_with("storm: no clear difference")
    and totals() == "90 of 100, 0 of 100, 0 of 0"
}

test "a damaged file of counts gives way to the last verdict's, and is replaced" {
  var judge = start_trial(["A", "B", "C"], 1)
  at = Clock.now()
  _ = tasks.sleep(2m)
  judge.review([(0, :advanced(rout(at), at + 1m))])
  judge.review_and_save([(0, :advanced(close_race(at + 1m), at + 2m))])
  io.save("trials/counts.json", each("", "nonsense", `{"trials":{"storm":{}}}`))
  expect totals() == "91 of 100, 90 of 100, 0 of 100"
  if each(true, false) {
    judge.save_counts()
    expect totals() == "96 of 200, 98 of 200, 0 of 100"
  } else {
    end_trial(each(Ending.all))
    expect totals() == "91 of 100, 90 of 100, 0 of 100"
  }
}

type Number = Int where 1 <= it <= 4
type Clicks = Int where 0 <= it <= 60

type Turn =
  | traffic([Clicks; 4])
  | time_up
  | restart
  | lose_file
  | withdraw(Number)
  | withdraw_kept
  | override(Number)

test "whatever happens, the program keeps the report's leader, and only an editor changes that" (
  turns: List<Turn>,
) {
  var judge = start_trial(["A", "B", "C", "D"], 1), history = List<(Size, PollResult)>()
  for turn in turns {
    (at, before, counted) = (Clock.now(), headline_with(". 100%"), totals())
    var events = List<Event>()
    match turn {
      :traffic(clicked) => for index, count in clicked {
        events.append(views(index + 1, 100, at) + clicks(index + 1, count, at))
      }
      :time_up => _ = tasks.sleep(policy.duration)
      :restart => {
        judge = Judge.new("trials", policy, 1)
        for page in history {
          judge.review_and_save([page])
          expect totals() == counted
        }
      }
      :lose_file => io.remove("trials/counts.json")
      :withdraw(number) => desk.withdraw("trials", "storm", number)
      :withdraw_kept => if before is some(number) { desk.withdraw("trials", "storm", number) }
      :override(number) => desk.override("trials", "storm", number) catch :was_withdrawn {}
    }

    _ = tasks.sleep(policy.wait)
    history.push((0, :advanced(events, Clock.now())))
    judge.review_and_save(history.last_items(1))
    if before is not none or turn is not :traffic(_) { expect totals() == counted }
    kept = headline_with(". 100%")
    if kept == before or turn is :override(_) { continue }
    if before is some(number) { expect judge.journal.stories["storm"].withdrawn.has(number) }
    expect kept
      == (headline_with(", leads") else judge.journal.stories["storm"].candidates().first())
  }
}

test "a restart changes nothing in the report, however the servers' pages divide the trial" (
  traffic: List<[Clicks; 4]>,
) {
  var judge = start_trial(["A", "B", "C", "D"], 1), pages = List<(Size, PollResult)>()
  for clicked in traffic {
    at = Clock.now()
    events = [1, 2, 3, 4].flat_map(n => views(n, 100, at) + clicks(n, clicked[n - 1], at))
    _ = tasks.sleep(policy.wait)
    pages.push((0, :advanced(events, Clock.now())))
  }

  judge.review_and_save(pages)
  earlier = desk.report("trials", "storm")
  judge = Judge.new("trials", policy, 1)
  for page in pages {
    judge.review_and_save([page])
    expect desk.report("trials", "storm") == earlier
  }
}
