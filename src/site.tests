// A fake of the news site, for tests that run the real worker. The fake publisher checks the rules
// about what's sent at every request.
import json
import server/scenarios {
  FakeResponse, HostProcess, PeerRequest, Peers, peer_address, run_command, start_command,
}
import ./publisher { Update }

pub data Received { at: Moment, update: Update }

pub shared type Site {
  pub received: List<Received> = [],
  pub banned: Set<Text> = Set(),  // The texts that the publisher must not be sent any more.
  pub min_gap: Duration = 2s,
  pub delay_ms: Int = 0,
}

// Returns the update that was in force for a story at that time.
pub fn page_at(received: [Received], id: Str, at: Moment) -> Update? {
  earlier = received.filter(one => one.update.story == id and one.at <= at)
  earlier.max_by(one => one.update.version)?.update
}

fn Site.publish(edit self, request: PeerRequest) -> FakeResponse {
  expect request.route == ["POST", "shares"] and request.header("authorization") == "Bearer token"
  update = json.try_decode<Update>(request.body) else panic("the update is malformed")
  expect not update.shares.any(share => @banned.has(share.text))
  expect update.shares.is_empty() or (update.shares.sum(share => share.share) - 1.0).abs() < 1e-9
  if @received.last() is some(previous) { expect request.at - previous.at >= @min_gap }
  for earlier in @received {
    if (earlier.update.story, earlier.update.version) == (update.story, update.version) {
      expect earlier.update == update
    }
  }

  @received.push(Received { at: request.at, update })
  FakeResponse { delay_ms: @delay_ms }
}

pub Site is Peers {
  fn respond(edit self, request: PeerRequest) -> FakeResponse { @publish(request) }
}

pub fn start_worker(options: Str = "") -> HostProcess {
  start_command("run --publisher {peer_address("publisher")} {options}")
}

pub fn editor(command: Str) { expect run_command(command).exit_code == 0 }
