// These tests check what the real worker sends while it's killed, loses power, or has a failing
// disk or network. They look at each request as it's made. The fake publisher may act on one much
// later, and then the versions keep it from undoing anything.
import json
import server/scenarios {
  Checkpoint, HostProcess, Peers, checkpoint, main_host, run_command, set_peer, wait,
}
import ./publisher { Update }
import ./site { Site, editor, start_worker, with_site }

with scenarios
with Peers = Site { min_gap: 0s }

// Lets time pass, and starts the worker again soon after it ends, as a supervisor would.
fn supervise(edit worker: HostProcess, time: Duration) {
  for _ in 0..time.ms() / 250 {
    wait(250ms)
    if worker.exit_code() is not none { worker = start_worker() }
  }
}

fn cut_power_and_restart(options: Str = "") {
  main_host().power_loss()
  main_host().start()
  _ = start_worker(options)
}

fn updates_sent(since: Checkpoint) -> List<Update> {
  since.outgoing_calls("POST /shares").map(call => json.decode<Update>(call.body))
}

fn headlines_sent(since: Checkpoint) -> List<Text> {
  updates_sent(since).flat_map(update => update.shares.map(share => share.text))
}

test "whatever fails, a withdrawal that succeeded is obeyed from then on, and isn't lost" {
  set_time_limit(120s)
  with_site(() => {
    editor("submit storm good poor fair")

    // The editor acts just before the worker's first request, or while that's under way.
    set_peer("publisher", :slow(500ms))
    delay = each(1.75s, 2.25s)
    (result, withdrawn) = simulate(() => {
      var worker = start_worker()
      supervise(edit worker, delay)
      result = run_command("withdraw storm 1")
      withdrawn = checkpoint()
      supervise(edit worker, 3s)
      (result, withdrawn)
    })

    // The editor doesn't withdraw it again, so the journal is all that keeps it off the page.
    cut_power_and_restart()
    wait(10s)
    is_recorded = run_command("status storm").stdout.contains("1. withdrawn")
    expect Peers.on_page("storm") == if is_recorded { "poor fair" } else { "good poor fair" }
    if result.stderr.contains("the withdrawal is recorded") { expect is_recorded }
    if result.exit_code == 0 {
      expect is_recorded and not headlines_sent(withdrawn).has("good")
    }
  })
}

test "whatever fails, a withdrawal that succeeded while no worker ran outlasts a power cut" {
  with_site(() => {
    editor("submit storm good poor fair")

    // An editor tries again after a failure, and that run may find the first one's unsynced line.
    succeeded = simulate(() => [1, 2].any(_ => run_command("withdraw storm 1").exit_code == 0))
    since = checkpoint()
    cut_power_and_restart()
    wait(5s)
    if succeeded { expect headlines_sent(since) == ["poor", "poor", "fair"] }
  })
}

test "whatever fails, a story is canceled whole or not at all, and for good if that succeeded" {
  set_time_limit(120s)
  with_site(() => {
    editor("submit storm good poor fair")
    first = start_worker()
    wait(3.5s)
    first.signal(:kill)

    // The editor acts while the split is being sent.
    set_peer("publisher", :slow(500ms))
    since = checkpoint()
    (result, canceled) = simulate(() => {
      var worker = start_worker()
      supervise(edit worker, 2.25s)
      result = run_command("cancel storm")
      canceled = checkpoint()
      supervise(edit worker, 3s)
      (result, canceled)
    })

    cut_power_and_restart()
    wait(10s)
    is_recorded = run_command("status storm").stdout.contains("withdrawn")
    expect Peers.on_page("storm") == if is_recorded { "" } else { "good poor fair" }
    expect updates_sent(since).all(update => update.shares.size is 0 | 3)
    if result.stderr.contains("the withdrawal is recorded") { expect is_recorded }
    if result.exit_code == 0 { expect is_recorded and headlines_sent(canceled).is_empty() }
  })
}

test "whatever fails, a second cancel that succeeded clears a page that the first one missed" {
  set_time_limit(120s)
  with_site(() => {
    editor("submit storm good poor")
    first = start_worker()
    wait(3s)
    set_peer("publisher", :status(404))
    editor("cancel storm")
    wait(2s)
    first.signal(:kill)
    expect Peers.on_page("storm") == "good"

    set_peer("publisher", :ok)
    result = simulate(() => {
      var worker = start_worker()
      result = run_command("cancel storm")
      supervise(edit worker, 2.5s)
      result
    })

    cut_power_and_restart()
    wait(5s)
    if result.exit_code == 0 { expect Peers.on_page("storm") == "" }
  })
}

test "whatever fails, the publisher's pace is kept, and it ends up with the newest shares" {
  set_time_limit(120s)
  with_site(() => {
    for id in ["a", "b"] { editor("submit {id} good poor fair") }
    since = checkpoint()
    simulate(() => {
      var worker = start_worker()
      supervise(edit worker, 2.5s)
      _ = run_command("override a 3")
      supervise(edit worker, 4s)
    })

    cut_power_and_restart()
    wait(12s)
    is_overridden = run_command("status a").stdout.contains("editor's override")
    expect Peers.on_page("a") == if is_overridden { "fair" } else { "good poor fair" }
    expect Peers.on_page("b") == "good poor fair"
    calls = since.outgoing_calls("POST /shares")
    for index in 1..calls.size { expect calls[index].at - calls[index - 1].at >= 2000 }
  })
}

test "whatever fails, the page ends up with the newest words, and a rewording isn't lost" {
  set_time_limit(120s)
  with_site(() => {
    editor("submit storm good1 good2")
    editor("reword storm 1 good3")

    // The editor acts again while the earlier words are being sent.
    set_peer("publisher", :slow(500ms))
    result = simulate(() => {
      var worker = start_worker()
      supervise(edit worker, 2.25s)
      result = run_command("reword storm 1 good4")
      supervise(edit worker, 3s)
      result
    })

    cut_power_and_restart()
    wait(10s)
    status = run_command("status storm").stdout
    is_recorded = status.contains("good4")
    expect Peers.on_page("storm") == if is_recorded { "good4 good2" } else { "good3 good2" }
    expect status.starts_with("storm: running") and not status.contains("not published")
    if result.exit_code == 0 { expect is_recorded }
  })
}

// Returns how many views `status` has for the story.
fn views_counted() -> Int {
  status = run_command("status storm").stdout
  status.lines().filter_map(line => line.words().get(4)?.to_int()).sum()
}

test "whatever fails, counts that were shown aren't lost, unless an editor's command says so" {
  set_time_limit(120s)
  with_site(() => {
    editor("submit storm good1 good2")
    first = start_worker("--wait 1s")
    wait(9.5s)
    first.signal(:kill)
    shown = views_counted()
    expect shown > 0

    // The editor acts as the restarted worker makes its first save.
    result = simulate(() => {
      _ = start_worker("--wait 1s")
      wait(2s)
      result = run_command("override storm 2")
      wait(2.5s)
      result
    })

    cut_power_and_restart("--wait 1s")
    wait(5s)
    if result.exit_code == 0 { expect Peers.on_page("storm") == "good2" }
    expect views_counted() >= shown or result.stderr.contains("can't read the fresh counts")
  })
}

test "whatever fails, a restarted worker's verdict waits for the counts that were shown" {
  set_time_limit(120s)
  with_site(() => {
    // Clicks take 5 s, so the first worker counts none. The second finds a winner well before the
    // end of what it reads again.
    editor("submit storm poor good")
    first = start_worker("--wait 4s")
    wait(66s)
    first.signal(:kill)
    shown = views_counted()
    simulate(() => {
      _ = start_worker("--wait 6s")
      wait(1s)
    })

    cut_power_and_restart("--wait 6s")
    wait(5s)
    expect run_command("status").stdout.starts_with("storm: headline 2 won")

    // The longer wait leaves out two more seconds of views.
    expect shown > 600 and views_counted() >= shown - 2 * 12
  })
}
