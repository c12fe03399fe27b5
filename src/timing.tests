// These tests run the real worker against servers whose clocks differ from its own. Every view is
// clicked a second later, so a view that's counted without a click has lost it in the worker.
import json
import server/scenarios {
  FakeResponse, HostProcess, PeerRequest, Peers, run_command, set_peer, wait,
}
import ./feed
import ./publisher { Update }
import ./site { EventPage, Received, editor, page_at, start_worker, with_site }

// The server "views" has every view, and "clicks" has every click. Each skew is how many seconds
// that server's clock is ahead.
shared type EagerReaders { view_skew: Int = 0, click_skew: Int = 0, received: List<Received> = [] }

// Each headline on the page gets one view a second.
fn EagerReaders.events(self, request: PeerRequest) -> FakeResponse {
  from = request.query.get("from")?.to_int() else panic("the worker says where to start")
  has_views = request.peer == "views"
  (skew, delay) = if has_views { (@view_skew, 0) } else { (@click_skew, 1) }
  until = request.at.ms() / 1000 + skew
  var events = List<feed.Event>()
  for stamp in from.ceil_div(1000)..until {
    second = stamp - skew - delay
    page = page_at(@received, "storm", Moment.from_seconds(second)) else continue
    for share in page.shares {
      (story, view, at) = ("storm", "{second}-{share.headline}", stamp * 1000)
      events.push(
        if has_views {
          :view(feed.View { story, view, at, headline: share.headline, position: 1 })
        } else {
          :click(feed.Click { story, view, at })
        }
      )
    }
  }

  EventPage { events, until: until * 1000 }.response()
}

EagerReaders is Peers {
  fn respond(edit self, request: PeerRequest) -> FakeResponse {
    if request.peer != "publisher" { return @events(request) }
    update = json.try_decode<Update>(request.body) else panic("the update is malformed")
    @received.push(Received { at: request.at, update })
    FakeResponse {}
  }
}

with scenarios
with Peers = EagerReaders {}

// The story waits behind another, so its first headline has all its views until `free_slot`.
fn queue_story() {
  for id in ["earlier", "storm"] { editor("submit {id} A B") }
}

fn free_slot() { editor("override earlier 1") }

// The waiting period is long enough for a click whose stamp is two minutes late.
const options = "--max-trials 1 --wait 125s --duration 70s"

fn expect_every_click() {
  status = run_command("status storm").stdout
  expect status.starts_with("storm: no clear difference")
  counts = status.lines().filter(line => line.ends_with("clicked"))
  expect counts.size == 2
  for line in counts {
    [_, _, clicks, _, views, _] = line.words().list() else panic("the line has a count")
    expect clicks == views
  }
}

test "the first headline doesn't lose to its equal when a server with a fast clock is slow" {
  with_site(() => {
    Peers.view_skew = 55
    queue_story()
    _ = start_worker(options)
    set_peer("views", :down)
    wait(1m)
    free_slot()
    wait(10s)
    set_peer("views", :ok)
    wait(200s)
    expect_every_click()
  })
}

test "a click that's stamped before the trial began still counts after a restart" {
  with_site(() => {
    Peers.click_skew = -30
    editor("submit storm A B")
    first = start_worker(options)
    wait(2m)
    first.signal(:kill)
    _ = start_worker(options)
    wait(2m)
    expect_every_click()
  })
}

type Skew = Int where -60 <= it <= 60
type Seconds = Int where 1 <= it <= 70
type Trouble = restart | suspension | views_down | clicks_down

fn cause(trouble: Trouble, time: Duration, worker: HostProcess) {
  match trouble {
    :restart => worker.signal(:kill)
    :suspension => worker.signal(:stop)
    :views_down => set_peer("views", :down)
    :clicks_down => set_peer("clicks", :down)
  }

  // No server is down for long enough to be left out, but the worker may be stopped for longer.
  wait(if trouble is :restart | :suspension { time * 10 } else { time })
}

fn mend(trouble: Trouble, edit worker: HostProcess) {
  if trouble is :restart { worker = start_worker(options) }
  if trouble is :suspension { worker.signal(:cont) }

  // The first requests for clicks fail, while the views are coming in.
  set_peer("views", :ok)
  set_peer("clicks", :down)
  wait(2s)
  set_peer("clicks", :ok)
}

test "whatever the clocks say and whatever is held up, no view is counted without its click" (
  view_skew: Skew,
  click_skew: Skew,
  at_start: (Trouble, Seconds),
  later: (Trouble, Seconds),
) {
  set_time_limit(120s)
  with_site(() => {
    (Peers.view_skew, Peers.click_skew) = (view_skew, click_skew)
    queue_story()
    var worker = start_worker(options)
    wait(10s)
    cause(at_start.0, 1s * at_start.1, worker)
    free_slot()
    wait(10s)
    mend(at_start.0, edit worker)
    wait(1m)
    cause(later.0, 1s * later.1, worker)
    mend(later.0, edit worker)
    wait(210s)
    expect_every_click()
  })
}

test "a worker that was suspended doesn't leave a server out for one failed request" {
  with_site(() => {
    editor("submit storm A B")
    worker = start_worker(options)
    wait(10s)
    worker.signal(:stop)
    wait(6m)
    set_peer("clicks", :down)
    worker.signal(:cont)
    wait(2s)
    set_peer("clicks", :ok)
    wait(10s)
    expect_every_click()
  })
}

test "a server that's an hour behind is waited for, and the log says so" {
  with_site(() => {
    Peers.click_skew = -3600
    editor("submit storm A B")
    worker = start_worker("{options} --patience 30s")
    wait(5m)
    expect run_command("status").stdout.starts_with("storm: running")
    Peers.click_skew = 0
    wait(10s)
    expect_every_click()
    expect worker.stderr().lines().filter(line => line.contains("server"))
      == ["server 2 is behind", "server 2 has caught up"]
  })
}
