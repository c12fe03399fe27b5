// A running trial's evidence, and the verdict that it supports. Only its counts are saved. After a
// restart, the evidence is gathered again from the servers.
import ./compare
import ./feed { Event }
import ./journal { Count }
import ./ledger { Ledger, Placement, PlacedView, Visit }
import ./story { Change, Story }

// The trial takes the views from `start` up to `end`.
pub type Trial {
  pub readonly start: Moment,
  pub readonly end: Moment,
  pub readonly evidence: Ledger,
}
  claim every id: Text {
    if @evidence.visit(id).view is some(view) { @start <= view.at < @end }
  }

pub fn Trial.new(start: Moment, duration: Duration, wait: Duration) -> Trial {
  claim result.start == start and result.end == start + duration and result.evidence.wait == wait
  claim result.evidence.visits.is_empty() and result.evidence.horizon == Moment.epoch()

  Trial { start, end: start + duration, evidence: Ledger.new(wait) }
}

// Returns when the last view's waiting period is over.
pub fn Trial.deadline(self) -> Moment { @end + @evidence.wait }

// The event is in the evidence, unless it's from outside the trial's time.
pub spec fn Trial.has_taken(self, event: Event) -> Bool {
  match event {
    :view(view) => if @start <= Moment.from_ms(view.at) < @end {
      @evidence.visit(view.view).view is not none
    }
    :click(click) => if Moment.from_ms(click.at) < @end + @evidence.wait {
      @evidence.visit(click.view).clicked_at is some(at) and at <= Moment.from_ms(click.at)
    }
  }
}

pub fn Trial.add(edit self, event: Event) {
  claim @has_taken(event)
  claim every other: Event {
    if (old self).has_taken(other) { @has_taken(other) }
  }

  // A view is credited to its own headline and position, and only a click brings a click.
  claim every id: Text {
    (was, now) = ((old @evidence).visit(id), @evidence.visit(id))
    now == was or match event {
      :view(view) => id == view.view
        and was.view is none
        and now == Visit {
          ..was,
          view: PlacedView {
            at: Moment.from_ms(view.at),
            placement: Placement { headline: view.headline, position: view.position },
          },
        }
      :click(click) => id == click.view
        and now == Visit { ..was, clicked_at: Moment.from_ms(click.at) }
    }
  }

  claim @evidence.horizon == old @evidence.horizon

  match event {
    :view(view) => {
      at = Moment.from_ms(view.at)
      placement = Placement { headline: view.headline, position: view.position }
      if @start <= at < @end { @evidence.add_view(view.view, PlacedView { at, placement }) }
    }
    :click(click) => {
      at = Moment.from_ms(click.at)
      if at < @deadline() { @evidence.add_click(click.view, at) }
    }
  }
}

pub fn Trial.settle(edit self, horizon: Moment) { @evidence.settle(horizon) }

pub fn Trial.counts(self) -> List<Count> {
  counts = @evidence.tallies.map((placement, tally) => {
    Placement { headline, position } = placement
    Count { headline, position, views: tally.views, clicks: tally.clicks }
  })

  counts.sorted_by(count => (count.headline, count.position))
}

// Returns true if a server that was left out is back, but still owes clicks for views that were
// counted meanwhile.
pub fn Trial.is_owed_clicks(self, horizon: Moment) -> Bool {
  horizon < min(@evidence.horizon, @deadline())
}

// Returns the next change that the evidence calls for, once it's settled up to `horizon`.
pub fn Trial.verdict(self, item: Story, horizon: Moment) -> Change? {
  proved require horizon <= @evidence.horizon and @evidence.is_settled_to(horizon)

  // A verdict is one that the story accepts, and a loser is behind in the counted views.
  claim if result is some(change) { item.stage is :running(_) and change is :retire(_) | :expire }
  claim if result is some(:retire(loser)) {
    item.is_contender(loser) and any rival: Int {
      item.is_contender(rival) and compare.is_behind_somewhere(@evidence.tallies, loser, rival)
    }
  }

  // It rests on no view whose click may still be on its way.
  claim if result is not none {
    every id: Text {
      visit = @evidence.visit(id)
      not visit.is_counted or (visit.view is some(view) and view.at + @evidence.wait <= horizon)
    }
  }

  // It gives up only when the last view has had its time and been counted, and then it's decided.
  claim if result is some(:expire) {
    horizon >= @end + @evidence.wait and every id: Text {
      @evidence.visit(id).view is none or @evidence.visit(id).is_counted
    }
  }

  claim if item.stage is :running(_) and horizon >= @end + @evidence.wait { result is not none }

  if item.stage is not :running(_) or @is_owed_clicks(horizon) { return none }
  if compare.clearest_loss(@evidence.tallies, item.contenders(), item.texts.size) is some(loss) {
    return :retire(loss.loser)
  }

  if horizon >= @deadline() { :expire } else { none }
}
