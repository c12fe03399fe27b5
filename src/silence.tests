// These tests run the real worker against servers that write their logs in batches, or go silent.
import server/scenarios {
  FakeResponse, HostProcess, PeerRequest, Peers, peer_address, run_command, set_peer, wait,
}
import ./main
import ./site { editor, start_worker }

// Each server's `until` is the present, rounded down to a step. A frozen server repeats its last.
shared type Batches {
  step: Duration = 1s,
  frozen: Set<Text> = Set(),
  untils: Map<Text, Int> = Map(),
}

Batches is Peers {
  fn respond(edit self, request: PeerRequest) -> FakeResponse {
    if request.peer == "publisher" { return FakeResponse {} }
    edit until = @untils.get_or_insert(request.peer, 0)
    if not @frozen.has(request.peer) { until = request.at.ms() / @step.ms() * @step.ms() }
    FakeResponse { body: "\{\"events\":[],\"until\":{until}\}" }
  }
}

with scenarios
with Peers = Batches {}

fn with_site(scene: fn()) {
  for name in ["publisher", "views", "clicks"] { _ = peer_address(name) }
  scenarios.run(main.main, autostart: false, scene)
}

fn start_trial(patience: Duration) -> HostProcess {
  editor("submit storm A B")
  start_worker("--wait 1s --duration 2s --patience {patience}")
}

fn status() -> Text { run_command("status storm").stdout }

const judged_without = "storm: no clear difference, headline 1 stays\n  judged without server 2\n"

test "a dead server holds a trial up for about the patience, though the other moves in steps" {
  with_site(() => {
    Peers.step = 10s
    set_peer("clicks", :status(500))
    _ = start_trial(30s)
    wait(29s)
    expect status().starts_with("storm: running")
    wait(15s)
    expect status().starts_with(judged_without)
  })
}
