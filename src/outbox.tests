import ./story { Story }

// Returns the ids that get the first six turns, if the publisher rejects those in `rejected`.
fn turns(urgent: [Str], rejected: [Str]) -> Text {
  var stories: Stories = Map(), outbox = Outbox {}, order = ""
  for id in ["a", "b", "c", "d"] { stories[id] = Story.new(["A", "B"]) }
  for id in urgent { stories[id] = stories[id].after(:withdraw(1)) }
  for _ in 0..6 {
    id = outbox.next(stories) else break
    order.add(id)
    answer: Answer = if rejected.has(id) { :failed } else { :accepted }
    outbox.end_turn(id, stories[id].is_urgent(), answer)
    if answer is :accepted {
      stories[id] = stories[id].after(:confirm(stories[id].version, Moment.epoch()))
    }
  }

  order
}

expect turns(urgent: [], rejected: []) == "abcd"
expect turns(urgent: ["c", "d"], rejected: []) == "cdab"
expect turns(urgent: [], rejected: ["a"]) == "abcdaa"
expect turns(urgent: ["c", "d"], rejected: ["c", "d"]) == "cadbcd"
