// A running trial's evidence, and the verdict that it supports. None of this is saved. After a
// restart, it's gathered again from the servers.
import ./compare
import ./feed { Event }
import ./journal { Count }
import ./ledger { Ledger, Placement, View }
import ./story { Change, Story }

// The trial takes the views from `start` up to `end`.
pub type Trial { pub readonly start: Moment, end: Moment, pub readonly evidence: Ledger }

pub fn Trial.new(start: Moment, duration: Duration, wait: Duration) -> Trial {
  Trial { start, end: start + duration, evidence: Ledger.new(wait) }
}

// Returns when the last view's waiting period is over.
fn Trial.deadline(self) -> Moment { @end + @evidence.wait }

pub fn Trial.add(edit self, event: Event) {
  match event {
    :view(view) => {
      at = Moment.from_ms(view.at)
      placement = Placement { headline: view.headline, position: view.position }
      if @start <= at < @end { @evidence.add_view(view.view, View { at, placement }) }
    }
    :click(click) => {
      at = Moment.from_ms(click.at)
      if at < @deadline() { @evidence.add_click(click.view, at) }
    }
  }
}

pub fn Trial.settle(edit self, horizon: Moment) { @evidence.settle(horizon) }

pub fn Trial.counts(self) -> List<Count> {
  counts = @evidence.tallies.map((placement, tally) => {
    Placement { headline, position } = placement
    Count { headline, position, views: tally.views, clicks: tally.clicks }
  })

  counts.sorted_by(count => (count.headline, count.position))
}

// Returns the next change that the evidence calls for, once it's settled up to `horizon`.
pub fn Trial.verdict(self, item: Story, horizon: Moment) -> Change? {
  if item.stage is not :running(_) { return none }
  if compare.clearest_loss(@evidence.tallies, item.contenders(), item.texts.size) is some(loss) {
    return :retire(loss.loser)
  }

  if horizon >= @deadline() { :expire } else { none }
}
