// These tests run whole trials through the real worker, on the fake site in site.tests.
import io
import json
import tasks
import server/scenarios { Peers, main_host, read_file, write_file, run_command, set_peer, wait }
import ./journal
import ./site { Site, editor, start_worker, with_site }

with scenarios
with Peers = Site {}

const quick = "--wait 10s --duration 1m"

fn stage(id: Str) -> Text {
  copy run_command("status {id}").stdout.cut('\n').0.trim_prefix("{id}: ")
}

// Returns each set of headlines that the publisher was sent for a story.
fn history(id: Str) -> List<Text> {
  updates = Peers.received.filter(one => one.update.story == id).map(one => one.update)
  updates.map(update => update.shares.map(share => share.text).join(" "))
}

test "losers are retired one by one, until there's a winner" {
  with_site(() => {
    editor("submit storm poor fair good")
    _ = start_worker("--wait 10s")
    wait(3m)
    expect stage("storm") == "headline 3 won"
    expect history("storm") == ["poor", "poor fair good", "fair good", "good"]
  })
}

test "stories wait for a slot, and their trials end in each of the three ways" {
  with_site(() => {
    Peers.max_splits = 1
    _ = start_worker("{quick} --max-trials 1")
    for command in ["a good1 good2", "b fair1 fair2", "c poor good"] { editor("submit {command}") }
    wait(65s)
    expect stage("a").starts_with("running") and stage("b") == "queued"
    wait(20s)
    expect stage("a") == "no clear difference, headline 1 stays"
    expect stage("b").starts_with("running") and stage("c") == "queued"
    editor("override b 2")
    wait(1m)
    expect stage("b") == "editor's override, headline 2 stays" and stage("c") == "headline 2 won"
    expect history("c") == ["poor", "poor good", "good"]
  })
}

test "a restart with a lower limit stops no trial, and admits no story until there's room" {
  with_site(() => {
    Peers.max_splits = 2
    for id in ["a", "b", "c"] { editor("submit {id} good1 good2") }
    first = start_worker("--max-trials 2")
    wait(10s)
    first.signal(:kill)
    _ = start_worker("--max-trials 1")
    wait(5s)
    expect stage("a").starts_with("running") and stage("b").starts_with("running")
    editor("override a 1")
    wait(10s)
    expect stage("c") == "queued"

    // The split is on the page until the publisher accepts the ending, so it keeps its slot.
    Peers.max_splits = 1
    set_peer("publisher", :status(503))
    editor("override b 1")
    wait(10s)
    expect stage("c") == "queued"
    set_peer("publisher", :ok)
    wait(10s)
    expect stage("c").starts_with("running")
  })
}

test "four mistyped ids don't keep a good story from running" {
  with_site(() => {
    for id in ["strom", "stomr", "sotrm", "tsorm"] {
      Peers.rejected[id] = 404
      editor("submit {id} poor good")
    }

    editor("submit storm poor good")
    _ = start_worker(quick)
    wait(90s)
    expect stage("storm") == "headline 2 won"
    expect stage("strom") == "queued (not published yet)"
  })
}

test "a story that was taken down frees its slot once every headline is withdrawn" {
  with_site(() => {
    for id in ["fire", "storm"] { editor("submit {id} good1 good2") }
    _ = start_worker("--max-trials 1")
    wait(10s)
    expect stage("fire").starts_with("running")
    Peers.rejected["fire"] = 410
    if each(true, false) {
      editor("cancel fire")
    } else {
      for number in 1..=2 { editor("withdraw fire {number}") }
    }

    wait(10s)
    expect stage("fire") == "editor's override, no headline is left"
    expect stage("storm").starts_with("running")
  })
}

// A minute has 30 seconds in each position, with 6 views a second of each headline.
const even_result = """
  storm: no clear difference, headline 1 stays
    1. 100%       good1
         position 1: 90 of 180 clicked
         position 2: 90 of 180 clicked
    2. 0%         good2
         position 1: 90 of 180 clicked
         position 2: 90 of 180 clicked

  """

test "each view and click is counted once, whichever server is ahead and across a restart" {
  with_site(() => {
    editor("submit storm good1 good2")
    set_peer(each("views", "clicks"), :slow(8s))
    first = start_worker(quick)
    wait(40s)
    first.signal(:kill)
    _ = start_worker(quick)
    wait(2m)
    expect run_command("status storm").stdout == even_result
  })
}

test "rewording as the split is being sent, or later, changes neither the counts nor the clock" {
  with_site(() => {
    editor("submit storm good0 good2")
    set_peer("publisher", :slow(1s))
    _ = start_worker(quick)
    wait(each(5.5s, 30s))
    editor("reword storm 1 good1")
    wait(5s)
    expect trial_start("storm") - Peers.received[1].at < 1.5s
    expect Peers.on_page("storm") == "good1 good2"
    wait(80s)
    expect run_command("status storm").stdout == even_result
    expect history("storm") == ["good0", "good0 good2", "good1 good2", "good1"]
  })
}

test "a headline that's mostly in a worse position doesn't lose to its equal" {
  with_site(() => {
    favored = each(1, 2)
    Peers.layout = :lopsided(favored)
    editor("submit storm good1 good2")
    _ = start_worker("--wait 10s --duration 2m")
    wait(150s)

    // Over both positions, 306 of the favored headline's 720 views are clicked, and 144 of the
    // other's.
    high = "       position 1: 288 of 576 clicked\n       position 2: 18 of 144 clicked\n"
    low = "       position 1: 72 of 144 clicked\n       position 2: 72 of 576 clicked\n"
    (first, second) = if favored == 1 { (high, low) } else { (low, high) }
    heading = "storm: no clear difference, headline 1 stays"
    expect run_command("status storm").stdout
      == "{heading}\n  1. 100%       good1\n{first}  2. 0%         good2\n{second}"
  })
}

test "the better headline wins, though a better position gives its rival more clicks" {
  with_site(() => {
    Peers.layout = :lopsided(1)
    editor("submit storm fair good")
    _ = start_worker("--wait 10s")
    wait(7m)
    expect stage("storm") == "headline 2 won"
  })
}

test "with no clear difference the leader is published, and after its withdrawal the next best" {
  with_site(() => {
    editor("submit storm fair good1 good2")
    _ = start_worker("--wait 10s --duration 25s")
    wait(50s)
    expect stage("storm") == "no clear difference, headline 2 stays"
    editor("withdraw storm 2")
    wait(5s)
    expect stage("storm") == "editor's override, headline 3 stays"
    expect history("storm") == ["fair", "fair good1 good2", "good1", "good2"]
  })
}

test "a trial waits for the server that has its clicks" {
  with_site(() => {
    editor("submit storm poor good")
    set_peer("clicks", each(:down, :stall))
    _ = start_worker(quick)
    wait(2m)
    expect stage("storm").starts_with("running")
    set_peer("clicks", :ok)
    wait(20s)
    expect stage("storm") == "headline 2 won"
  })
}

test "a server that stays silent doesn't keep a trial from ending" {
  with_site(() => {
    editor("submit storm poor good")
    set_peer("clicks", :down)
    process = start_worker("{quick} --patience 30s")
    wait(80s)
    expect stage("storm") == "no clear difference, headline 1 stays"
    expect process.stderr().contains("server 2 is left out")
  })
}

test "a result says so if the server that has the clicks was left out" {
  with_site(() => {
    editor("submit storm poor good")
    set_peer("clicks", :down)
    _ = start_worker("{quick} --patience 30s")
    wait(80s)
    stdout = """
      storm: no clear difference, headline 1 stays
        judged without server 2
        1. 100%       poor
        2. 0%         good

      """
    expect run_command("status").stdout == stdout
    expect run_command("status storm").stdout.lines()[..3] == stdout.lines()[..3]
  })
}

test "the best headline is withdrawn, and the trial goes on without it" {
  with_site(() => {
    editor("submit storm good poor fair")
    _ = start_worker("--wait 10s")
    wait(15s)
    editor("withdraw storm 1")
    Peers.banned.add("good")
    wait(2m)
    expect stage("storm") == "headline 3 won"
    editor("withdraw storm 3")
    wait(5s)
    expect history("storm") == ["good", "good poor fair", "poor fair", "fair", "poor"]
  })
}

test "a trial goes on after a restart, with the events from while the worker was down" {
  with_site(() => {
    editor("submit storm poor good")
    first = start_worker(quick)
    wait(5s)
    first.signal(:kill)
    wait(5m)
    _ = start_worker(quick)
    wait(5s)
    expect stage("storm") == "headline 2 won"
  })
}

test "the worker stops if its journal is replaced by an older one, which could undo a withdrawal" {
  with_site(() => {
    editor("submit storm good poor")
    older = read_file("trials/journal.jsonl") else panic("a story was submitted")
    editor("withdraw storm 1")
    Peers.banned.add("good")
    process = start_worker()
    wait(5s)
    write_file("trials/journal.jsonl", older)
    expect process.wait_for_exit(5s) == 3 and process.stderr().contains("journal was replaced")
  })
}

fn trial_start(id: Str) -> Moment {
  for line in (read_file("trials/journal.jsonl") else "").lines() {
    entry = json.decode<journal.Entry>(line)
    if entry.story == id and entry.action is :change(:confirm(2, at)) { return at }
  }

  panic("the trial has started")
}

// Returns the status that a trial of good1 and good2 has to end with. If the clock was set back as
// it started, its first second may be one in which the site was still showing good1 alone.
fn exact_result(id: Str, seconds: Int) -> Text {
  first = trial_start(id).micros().ceil_div(1_000_000)
  all = List.filled_by(seconds, offset => first + offset)
  unsplit = all.filter(second => {
    site.page_at(Peers.received, id, Moment.from_seconds(second))?.version == 1
  })

  expect unsplit.size <= 1

  var status = "{id}: no clear difference, headline 1 stays\n"
  for (line, extra) in [("1. 100%       good1", 6), ("2. 0%         good2", -6)] {
    status.add("  {line}\n")
    for position in 1..=2 {
      views = 6 * all.count(second => 1 + second % 2 == position)
        + extra * unsplit.count(second => 1 + second % 2 == position)
      status.add("       position {position}: {views / 2} of {views} clicked\n")
    }
  }

  status
}

test "a trial's clock doesn't start while the judge can't yet know of it" {
  with_site(() => {
    editor("submit a good1 good2")
    set_peer("publisher", :slow(1s))
    _ = start_worker("--wait 6s --duration 4s")
    wait(5.5s)

    // Someone holds the journal while the publisher's answer to the split comes in.
    released = main_host().run_function(() => {
      _lock = io.lock("trials/journal.jsonl") catch e { panic("can't lock the journal: {e}") }
      _ = tasks.sleep(5s)
      Clock.now()
    })

    wait(30s)
    expect trial_start("a") >= released
    expect run_command("status a").stdout == exact_result("a", 4)
  })
}

test "whatever fails, the counts are exact and a withdrawn headline stays off the page" {
  set_time_limit(120s)
  with_site(() => {
    // A request that's held up on its way can arrive close behind another.
    (Peers.min_gap, Peers.max_splits) = (0s, 1)
    for command in ["a good1 good2", "b good3 poor fair"] { editor("submit {command}") }
    options = "--wait 6s --duration 4s --max-trials 1"
    first = simulate(() => {
      process = start_worker(options)
      wait(3s)
      _ = tasks.all(() => run_command("withdraw b 1"), () => run_command("override b 1"))
      wait(16s)
      process
    })

    editor("withdraw b 1")
    Peers.banned.add("good3")
    first.signal(:kill)
    _ = start_worker(options)
    wait(50s)
    expect run_command("status a").stdout == exact_result("a", 4)
    expect (history("a").last(), history("b").last()) == ("good1", "poor")
  })
}

// Returns how many of the first headline's views are in a story's report.
fn reported_views(id: Str) -> Int {
  report = run_command("report {id}").stdout
  line = report.lines().first_where(line => line.contains(" clicked")) else return 0
  line.words().get(2)?.to_int() else panic("the line has a count")
}

test "editors get the counts within 10 s, even while the publisher hangs, and after a power cut" {
  with_site(() => {
    editor("submit storm good1 good2")
    _ = start_worker("--wait 10s")
    wait(25s)
    set_peer("publisher", :stall)
    editor("submit vote good1 good2")
    for _ in 0..20 {
      due = 6 * (Clock.now() - trial_start("storm") - 10s).seconds()
      expect due - 6 * 10 <= reported_views("storm") <= due + 6
      wait(1s)
    }

    earlier = reported_views("storm")
    main_host().power_loss()
    main_host().start()
    expect reported_views("storm") >= earlier
  })
}

test "if the counts can't be saved or read, an editor's decision is still made and published" {
  with_site(() => {
    editor("submit storm good1 good2")
    write_file("trials/counts.json/in the way", "")
    process = start_worker("--wait 10s")
    wait(30s)
    expect run_command("report storm").stdout.contains("nothing counted")
    editor(each("override storm 2", "withdraw storm 1"))
    wait(5s)
    expect Peers.on_page("storm") == "good2"
    expect process.stderr().count("can't save the fresh counts") == 1
  })
}
