const top = Placement { headline: 1, position: 1 }

fn second(count: Int) -> Moment { Moment.from_seconds(1_800_000_000 + count) }
fn Ledger.tally(self, placement: Placement) -> Tally { @tallies.get(placement) else Tally {} }

test "neither a view nor its click counts until the waiting period is over" {
  var ledger = Ledger.new(60s)
  ledger.add_view("a", PlacedView { at: second(0), placement: top })
  ledger.add_click("a", second(1))
  ledger.settle(second(60) - 1ms)
  expect ledger.tallies.is_empty()
  ledger.settle(second(60))
  expect ledger.tally(top) == Tally { views: 1, clicks: 1 }
}

test "copies that come after a view was counted add nothing, even with another time or headline" {
  var ledger = Ledger.new(60s)
  for round in 0..3 {
    ledger.add_click("a", second(round + 1))
    ledger.add_view("a", PlacedView {
      at: second(round),
      placement: Placement { ..top, headline: round },
    })

    ledger.settle(second(1000))
  }

  expect ledger.tallies.values() == [Tally { views: 1, clicks: 1 }]
}

type Id = Int where 0 <= it <= 5
type Second = Int where 0 <= it <= 12
type Step = view(Id) | click(Id, Second) | settle(Second)

// View number n is always made at second n, and these are few so that they often share a tally.
fn placement_of(id: Int) -> Placement { Placement { headline: id % 2, position: id / 4 } }

test "the tallies depend on what has arrived, and not on its order or its copies" (
  steps: List<Step>,
) {
  var ledger = Ledger.new(4s), seen = Set<Int>(), counted = Set<Int>(), clicked = Set<Int>()
  for step in steps {
    match step {
      :view(id) => {
        ledger.add_view("{id}", PlacedView { at: second(id), placement: placement_of(id) })
        seen.add(id)
      }
      :click(id, at) => {
        ledger.add_click("{id}", second(at))
        if at < id + 4 { clicked.add(id) }
      }
      :settle(at) => {
        ledger.settle(second(at))
        counted.add_all(seen.filter(id => id + 4 <= at))
      }
    }

    for sample in 0..=5 {
      placement = placement_of(sample)
      here = counted.filter(id => placement_of(id) == placement)
      expect ledger.tally(placement)
        == Tally { views: here.size, clicks: here.intersection(clicked).size }
    }
  }
}
