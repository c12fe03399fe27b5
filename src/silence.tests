// These tests run the real worker against servers that write their logs in batches, or go silent.
import server/scenarios {
  FakeResponse, HostProcess, PeerRequest, Peers, run_command, set_peer, wait,
}
import ./site { editor, start_worker, with_site }

// Each server's `until` is the present, rounded down to a step. A frozen server repeats its last.
shared type Batches {
  step: Duration = 1s,
  frozen: Set<Text> = Set(),
  untils: Map<Text, Int> = Map(),
}

Batches is Peers {
  fn respond(edit self, request: PeerRequest) -> FakeResponse {
    if request.peer == "publisher" { return FakeResponse {} }
    edit until = @untils.get_or_insert(request.peer, 0)
    if not @frozen.has(request.peer) { until = request.at.ms() / @step.ms() * @step.ms() }
    FakeResponse { body: "\{\"events\":[],\"until\":{until}\}" }
  }
}

with scenarios
with Peers = Batches {}

fn start_trial(patience: Duration) -> HostProcess {
  editor("submit storm A B")
  start_worker("--wait 1s --duration 2s --patience {patience}")
}

fn status() -> Text { run_command("status storm").stdout }

const judged_without = "storm: no clear difference, headline 1 stays\n  judged without server 2\n"

test "a dead server holds a trial up for about the patience, though the other moves in steps" {
  with_site(() => {
    Peers.step = 10s
    set_peer("clicks", :status(500))
    _ = start_trial(30s)
    wait(29s)
    expect status().starts_with("storm: running")
    wait(15s)
    expect status().starts_with(judged_without)
  })
}

type Silence = error | refusal | hang | freeze

fn fall_silent(server: Str, how: Silence) {
  match how {
    :error => set_peer(server, :status(500))
    :refusal => set_peer(server, :down)
    :hang => set_peer(server, :stall)
    :freeze => Peers.frozen.add(server)
  }
}

fn come_back(server: Str) {
  set_peer(server, :ok)
  _ = Peers.frozen.swap_remove(server)
}

// How long the worker may take to see whether the server has moved: a pause, and then a request.
fn Silence.notice(self) -> Duration {
  if self is :hang { 11.5s } else { 1.5s }
}

type Seconds = Int where 1 <= it <= 20
type StepMillis = Int where 500 <= it <= 20_000

test "whatever the other's steps, a silent server is left out soon after the patience, not before" (
  step_ms: StepMillis,
  spare: Seconds,
  phase: Seconds,
  how: Silence,
) {
  set_time_limit(120s)
  with_site(() => {
    Peers.step = 1ms * step_ms
    patience = 1s * (step_ms / 1000 + spare)
    wait(1s * phase)
    fall_silent("clicks", how)
    worker = start_trial(patience)
    wait(patience)
    expect not worker.stderr().contains("left out")
    wait(Peers.step + 1.5s + how.notice())
    expect worker.stderr().contains("server 2 is left out")
    wait(Peers.step + 9s)
    expect status().starts_with(judged_without)
  })
}

test "however every server falls silent, and for however long, nobody is left out" (
  step: Seconds,
  spare: Seconds,
  excess: Seconds,
  first: Silence,
  second: Silence,
) {
  set_time_limit(120s)
  with_site(() => {
    Peers.step = 1s * step
    patience = Peers.step + 1s * spare + 2s
    worker = start_trial(patience)
    wait(3s)
    fall_silent("views", first)
    fall_silent("clicks", second)
    wait(patience + 3s * excess)
    expect not worker.stderr().contains("left out")

    // The second has nearly all of the patience in which to follow the first. Once one is seen to
    // move, the other's request that's still hanging uses up some of that.
    lag = patience - max(first.notice(), second.notice()) - 3s
    if lag < 0s { return }
    come_back("views")
    wait(lag)
    come_back("clicks")
    wait(Peers.step + 15s)
    expect not worker.stderr().contains("left out")
    expect status().starts_with("storm: no clear difference, headline 1 stays\n  1. ")
  })
}

test "a server whose requests hang isn't taken to be moving" {
  with_site(() => {
    worker = start_trial(3s)
    wait(3s)
    fall_silent("views", :hang)
    fall_silent("clicks", each(Silence.error, Silence.hang))
    wait(1m)
    expect not worker.stderr().contains("left out")
  })
}

test "a trial still ends, even if the one server that moves takes longer than the patience" {
  with_site(() => {
    if each(true, false) { Peers.step = 10s } else { set_peer("views", :slow(8s)) }
    fall_silent("clicks", :error)
    _ = start_trial(3s)
    wait(1m)
    expect status().starts_with(judged_without)
  })
}
