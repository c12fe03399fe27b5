// A fake of the news site, for tests that run the real worker. The fake publisher checks the rules
// about what's sent at every request, and the fake readers see what it has published.
import json
import server/scenarios {
  FakeResponse, HostProcess, PeerRequest, Peers, peer_address, run_command, set_peer_deadline,
  start_command,
}
import ./feed
import ./main
import ./publisher { Update }

pub data Received { at: Moment, update: Update }

// On an even page, every headline gets each position half of the time, and they're equally good
// places. On a lopsided one, position 1 gets four times the clicks of position 2. The favored
// headline is there four fifths of the time, and the others one fifth.
pub type Layout = even | lopsided(favored: Int)

// Returns a headline's position during that second, and whether readers notice it there.
fn Layout.place(self, headline: Int, second: Int) -> (Int, Bool) {
  match self {
    :even => (1 + second % 2, true)
    :lopsided(favored) if (headline == favored) != (second % 5 == 0) => (1, true)
    :lopsided(_) => (2, second % 4 == 0)
  }
}

pub shared type Site {
  pub layout: Layout = :even,
  pub authorization: Text? = "Bearer token",
  pub received: List<Received> = [],
  pub banned: Set<Text> = Set(),  // The texts that the publisher must not be sent any more.
  pub min_gap: Duration = 2s,
  pub max_splits: Int = 4,
  pub rate_limit: Duration = 0s,  // After it takes a request, it answers 429 for this long.
  pub busy_until: Moment = Moment.epoch(),
  // The stories that it rejects, each with the status that it gets. That uses up the rate too.
  pub rejected: Map<Text, Int> = Map(),
}

// Returns the update that was in force for a story at that time.
pub fn page_at(received: [Received], id: Str, at: Moment) -> Update? {
  earlier = received.filter(one => one.update.story == id and one.at <= at)
  earlier.max_by(one => one.update.version)?.update
}

fn Site.publish(edit self, request: PeerRequest) -> FakeResponse {
  expect request.route == ["POST", "shares"] and request.header("authorization") == @authorization
  update = json.try_decode<Update>(request.body) else panic("the update is malformed")
  expect not update.shares.any(share => @banned.has(share.text))
  expect update.shares.is_empty() or (update.shares.sum(share => share.share) - 1.0).abs() < 1e-9
  if @received.last() is some(previous) { expect request.at - previous.at >= @min_gap }
  for earlier in @received {
    if (earlier.update.story, earlier.update.version) == (update.story, update.version) {
      expect earlier.update == update
    }
  }

  if request.at < @busy_until { return FakeResponse { status: 429 } }
  @busy_until = request.at + @rate_limit
  if @rejected.get(update.story) is some(status) { return FakeResponse { status } }
  @received.push(Received { at: request.at, update })
  ids = Set.of(@received.map(one => one.update.story))
  splits =
    ids.count(id => page_at(@received, id, request.at) is some(page) and page.shares.size > 1)
  expect splits <= @max_splits
  FakeResponse {}
}

// A story gets 12 views a second. Of a headline's views that are noticed, every second one is
// clicked if its text begins with "good", every fourth with "fair", and otherwise none.
fn views_in(received: [Received], layout: Layout, second: Int) -> List<(feed.View, Bool)> {
  var views = List<(feed.View, Bool)>()
  for id in Set.of(received.map(one => one.update.story)) {
    page = page_at(received, id, Moment.from_seconds(second)) else continue
    for share in page.shares {
      (position, is_noticed) = layout.place(share.headline, second)
      for reader in 0..12 / page.shares.size {
        view = feed.View {
          story: id,
          view: "{second}-{share.headline}-{reader}",
          at: second * 1000,
          headline: share.headline,
          position,
        }

        is_clicked = (share.text.starts_with("good") and reader % 2 == 0)
          or (share.text.starts_with("fair") and reader % 4 == 0)
        views.push((view, is_noticed and is_clicked))
      }
    }
  }

  views
}

const click_delay_seconds = 5

// The server "views" has every view. The server "clicks" has every click twice, and a copy of the
// first headline's views. A page has up to 20 seconds of events.
fn Site.events(self, request: PeerRequest) -> FakeResponse {
  from = request.query.get("from")?.to_int() else panic("the worker says where to start")
  now = request.at.ms() / 1000
  until = min(from / 1000 + 20, now)
  var events = List<feed.Event>()
  for second in from.ceil_div(1000)..until {
    for (view, _) in views_in(@received, @layout, second) {
      if request.peer == "views" or view.headline == 1 { events.push(:view(view)) }
    }

    if request.peer == "views" { continue }
    for (view, is_clicked) in views_in(@received, @layout, second - click_delay_seconds) {
      click = feed.Click { story: view.story, view: view.view, at: second * 1000 }
      if is_clicked { events.grow_by(2, :click(click)) }
    }
  }

  EventPage { events, until: until * 1000, more: until < now }.response()
}

pub data EventPage is json.Json { events: List<feed.Event>, until: Int, more: Bool = false }

pub fn EventPage.response(self) -> FakeResponse { FakeResponse { body: json.encode(self) } }

pub Site is Peers {
  fn respond(edit self, request: PeerRequest) -> FakeResponse {
    if request.peer == "publisher" { @publish(request) } else { @events(request) }
  }
}

// Runs the scene on a machine that has the program, and can reach the test's `Peers`.
pub fn with_site(settings: [Str] = ["PUBLISHER_TOKEN=token"], scene: fn()) {
  for name in ["publisher", "views", "clicks"] { _ = peer_address(name) }
  set_peer_deadline("publisher", publisher.request_timeout)
  scenarios.run(main.main, autostart: false, settings: settings, scene)
}

pub fn start_worker(options: Str = "") -> HostProcess {
  servers = "--server {peer_address("views")} --server {peer_address("clicks")}"
  start_command("run --publisher {peer_address("publisher")} {servers} {options}")
}

pub fn editor(command: Str) { expect run_command(command).exit_code == 0 }

// Returns the texts of the headlines that a story has on the page.
pub fn Site.on_page(self, id: Str) -> Text {
  updates = @received.map(one => one.update).filter(update => update.story == id)
  newest = updates.max_by(update => update.version) else return "nothing yet"
  newest.shares.map(share => share.text).join(" ")
}
