// Merges one trial's views and clicks, and counts each view once its waiting period is over.

pub data Placement { headline: Int, position: Int }
pub data PlacedView { at: Moment, placement: Placement }
pub data Tally { views: Size = 0, clicks: Size = 0 }

// What has arrived under one view's id. `clicked_at` is the time of its earliest click.
pub data Visit { view: PlacedView? = none, clicked_at: Moment? = none, is_counted: Bool = false }

type Due { at: Moment, id: Text }

// Visits are kept for the whole trial, so that a copy is recognized however late it comes.
pub type Ledger {
  pub readonly wait: Duration,
  pub readonly visits: Map<Text, Visit> = Map(),
  pub readonly tallies: Map<Placement, Tally> = Map(),
  // The latest time that the ledger has been settled up to.
  pub readonly horizon: Moment = Moment.epoch(),
  waiting: Heap<Due> = Heap(),
}
  // Each id adds one view and at most one click to the tallies, and only once it's counted.
  claim every placement: Placement {
    views_at(@tallies, placement) == @visits.values().count(visit => visit.counts_at(placement))
  }
  claim every placement: Placement {
    clicks_at(@tallies, placement)
      == @visits.values().count(visit => visit.counts_at(placement) and visit.was_clicked_in(@wait))
  }

  // No view is counted inside its waiting period.
  claim every _, visit in @visits {
    if visit.is_counted { visit.view is some(view) and view.at + @wait <= @horizon }
  }

  // A view waits once, until its own period is over.
  claim every due in @waiting.items() {
    @visits.get(due.id) is some(visit)
      and not visit.is_counted
      and visit.view is some(view)
      and due.at == view.at + @wait
  }
  claim every id: Text { @waiting.items().count(due => due.id == id) <= 1 }

  // No view is forgotten, and the first that's due is at the front.
  claim every id, visit in @visits {
    if visit.view is not none and not visit.is_counted { @waiting.items().any(due => due.id == id) }
  }
  claim is_heap(@waiting.items(), is_earlier)

pub spec fn Ledger.visit(self, id: Str) -> Visit { @visits.get(id) else Visit {} }

// Every view whose waiting period is over by then has been counted.
pub spec fn Ledger.is_settled_to(self, time: Moment) -> Bool {
  every _, visit in @visits {
    if visit.view is some(view) and view.at + @wait <= time { visit.is_counted }
  }
}

// A view that was counted still is, and no other is unless its waiting period is over by then.
pub spec fn Ledger.counted_only_due(self, earlier: Ledger, time: Moment) -> Bool {
  every id: Text {
    if earlier.visit(id).is_counted {
      @visit(id).is_counted
    } else {
      not @visit(id).is_counted or (@visit(id).view is some(view) and view.at + @wait <= time)
    }
  }
}

spec fn views_at(tallies: Map<Placement, Tally>, placement: Placement) -> Int {
  tallies.get(placement)?.views else 0
}

spec fn clicks_at(tallies: Map<Placement, Tally>, placement: Placement) -> Int {
  tallies.get(placement)?.clicks else 0
}

spec fn Visit.counts_at(self, placement: Placement) -> Bool {
  @is_counted and @view is some(view) and view.placement == placement
}

spec fn Visit.was_clicked_in(self, wait: Duration) -> Bool {
  @view is some(view) and @clicked_at is some(clicked) and view.at + wait > clicked
}

fn is_earlier(a: Due, b: Due) -> Bool { a.at < b.at }

// A click may be stamped before its view, since they can come from servers whose clocks differ.
fn Visit.earns_click(self, wait: Duration) -> Bool {
  @view is some(view) and @clicked_at is some(clicked) and clicked < view.at + wait
}

pub fn Ledger.new(wait: Duration) -> Ledger { Ledger { wait } }

// The first view with an id is the one that counts.
pub fn Ledger.add_view(edit self, id: Str, view: PlacedView) {
  claim @visits.has(id)
    and @visit(id) == Visit { ..(old self).visit(id), view: (old self).visit(id).view else view }
  claim every other: Text { other == id or @visit(other) == (old self).visit(other) }
  claim identical(@tallies, old @tallies) and @horizon == old @horizon

  edit visit = @visits.get_or_insert(id, Visit {})
  if visit.view is not none { return }
  visit.view = view
  @waiting.push(Due { at: view.at + @wait, id }, is_earlier)
}

pub fn Ledger.add_click(edit self, id: Str, at: Moment) {
  // The earliest click is kept, whether or not its view has arrived.
  claim @visit(id) == Visit {
    ..(old self).visit(id),
    clicked_at: min(at, (old self).visit(id).clicked_at else at),
  }

  claim every other: Text { other == id or @visit(other) == (old self).visit(other) }
  claim @horizon == old @horizon

  edit visit = @visits.get_or_insert(id, Visit {})
  had_click = visit.earns_click(@wait)
  visit.clicked_at = min(at, visit.clicked_at else at)

  // The click was made in time, but its server was out of reach when the view was counted.
  if visit.is_counted and not had_click and visit.earns_click(@wait) and visit.view is some(view) {
    @tallies.get_or_insert(view.placement, Tally {}).clicks += 1
  }
}

// Counts the views whose waiting period is over, given that all clicks before `horizon` are in.
pub fn Ledger.settle(edit self, horizon: Moment) {
  claim @horizon == max(old @horizon, horizon)
  claim @is_settled_to(horizon)
  claim @counted_only_due(old self, horizon)
  claim every id: Text {
    @visit(id).view == (old self).visit(id).view
      and @visit(id).clicked_at == (old self).visit(id).clicked_at
  }

  @horizon = max(@horizon, horizon)
  while @waiting.peek() is some(next) and next.at <= horizon { @count_next() }

  // The view at the front isn't due, so no other is.
  proof heap_root_is_minimum(@waiting.items(), is_earlier)
}

fn Ledger.count_next(edit self) {
  proved require @waiting.peek() is some(next) and next.at <= @horizon
  claim @horizon == old @horizon
  claim (old @waiting).peek() is some(next) and @counted_only_due(old self, next.at)
  claim every id: Text {
    @visit(id).view == (old self).visit(id).view
      and @visit(id).clicked_at == (old self).visit(id).clicked_at
  }

  due = @waiting.pop(is_earlier) else panic("the heap has an item")
  prove @waiting.items().count(other => other.id == due.id) == 0
  prove every other in @waiting.items() { other.id != due.id }
  edit visit = @visits[due.id]
  view = visit.view else panic("only views wait")
  visit.is_counted = true
  edit tally = @tallies.get_or_insert(view.placement, Tally {})
  tally.views += 1
  if visit.earns_click(@wait) { tally.clicks += 1 }
}
