// Works out the candidates' fair rates, and which of them leads. Every candidate's click rates are
// averaged with the same weights, so having been shown in better positions is no advantage.
import big { Integer }
import ./journal { Count }
import ./ledger { Placement }

const min_total_weight = 100

// A candidate's fair rate is exactly its score divided by `scale`. Floats could break a tie.
pub type FairRates { scores: List<Score>, scale: Integer }

data Score { headline: Int, points: Integer }
data Weight { position: Int, views: Int }

// The counts that have at least one view.
type Seen = Map<Placement, Count>

spec fn has_lower_rate(own: Count, other: Count) -> Bool {
  own.clicks * other.views < other.clicks * own.views
}

// The rival has the higher click rate in every position where both were seen.
pub spec fn is_outdone(counts: [Count], headline: Int, rival: Int) -> Bool {
  every own in counts {
    every other in counts {
      if own.headline == headline
          and other.headline == rival
          and own.position == other.position
          and own.views > 0
          and other.views > 0 {
        has_lower_rate(own, other)
      }
    }
  }
}

spec fn comes_from(seen: Seen, counts: [Count]) -> Bool {
  every placement, count in seen {
    counts.has(count)
      and count.views > 0
      and count.headline == placement.headline
      and count.position == placement.position
  }
}

fn seen_in(counts: [Count]) -> Seen {
  claim comes_from(result, counts)

  var seen: Seen = Map()
  for count in counts {
    if count.views > 0 {
      seen[Placement { headline: count.headline, position: count.position }] = count
    }
  }

  seen
}

// Returns the fewest views that any candidate has in that position.
fn weight_at(seen: Seen, candidates: [Int], position: Int) -> Int {
  claim every headline in candidates {
    result <= (seen.get(Placement { headline, position })?.views else 0)
  }

  views = candidates.map(headline => seen.get(Placement { headline, position })?.views else 0)
  views.min() else panic("there are candidates")
}

// Returns the positions that have weight.
fn weights_of(seen: Seen, candidates: [Int]) -> List<Weight> {
  claim every weight in result { weight.views > 0 }
  claim every headline in candidates { was_seen_in_all(seen, headline, result) }

  var weights = List<Weight>()
  for placement, _ in seen {
    if placement.headline != candidates[0] { continue }
    views = weight_at(seen, candidates, placement.position)
    if views > 0 { weights.push(Weight { position: placement.position, views }) }
  }

  weights
}

// Returns a number that makes every click rate whole when it's multiplied by it.
fn common_denominator(seen: Seen) -> Integer {
  proved require every _, count in seen { count.views > 0 }
  claim result.value() > 0 and every _, count in seen { result.value() % count.views == 0 }

  var product = Integer.from_int(1), factors = Set<Int>()
  for _, count in seen {
    invariant product.value() > 0
      and every factor in factors { factor > 0 and product.value() % factor == 0 }

    if factors.add(count.views) { product = product.mul_int(count.views) }
  }

  product
}

fn scaled_rate(count: Count, denominator: Integer) -> Integer {
  proved require count.views > 0 and denominator.value() > 0
  claim result.value() == denominator.value() / count.views * count.clicks

  share = denominator.div_rem_floor(Integer.from_int(count.views)) else panic("it was seen")
  share.quotient.mul_int(count.clicks)
}

spec fn weighted_sum(seen: Seen, headline: Int, weights: [Weight], denominator: Int) -> Int {
  weight = weights.last() else return 0
  earlier = weighted_sum(seen, headline, weights[..weights.size - 1], denominator)
  count = seen.get(Placement { headline, position: weight.position }) else return earlier
  if count.views <= 0 { return earlier }
  earlier + denominator / count.views * count.clicks * weight.views
}

spec fn was_seen_in_all(seen: Seen, headline: Int, weights: [Weight]) -> Bool {
  every weight in weights { seen.has(Placement { headline, position: weight.position }) }
}

proof fn lower_rate_earns_less(own: Count, other: Count, weight: Int, denominator: Int) {
  require own.views > 0, other.views > 0, weight > 0, denominator > 0
  require denominator % own.views == 0, denominator % other.views == 0, has_lower_rate(own, other)
  claim denominator / own.views * own.clicks * weight
    < denominator / other.views * other.clicks * weight
}

proof fn outdone_earns_less(
  counts: [Count],
  seen: Seen,
  headline: Int,
  rival: Int,
  weights: [Weight],
  denominator: Int,
) {
  require comes_from(seen, counts), is_outdone(counts, headline, rival)
  require was_seen_in_all(seen, headline, weights), was_seen_in_all(seen, rival, weights)
  require weights.size > 0, every weight in weights { weight.views > 0 }
  require denominator > 0, every _, count in seen { denominator % count.views == 0 }
  claim weighted_sum(seen, headline, weights, denominator)
    < weighted_sum(seen, rival, weights, denominator)

  Weight { position, views } = weights[weights.size - 1]
  own = seen[Placement { headline, position }]
  other = seen[Placement { headline: rival, position }]
  lower_rate_earns_less(own, other, views, denominator)
  if weights.size > 1 {
    outdone_earns_less(counts, seen, headline, rival, weights[..weights.size - 1], denominator)
  }
}

fn points_of(seen: Seen, headline: Int, weights: [Weight], denominator: Integer) -> Integer {
  proved require denominator.value() > 0 and every _, count in seen { count.views > 0 }
  claim result.value() == weighted_sum(seen, headline, weights, denominator.value())

  var points = Integer.from_int(0)
  for index, weight in weights {
    invariant points.value() == weighted_sum(seen, headline, weights[..index], denominator.value())

    count = seen[Placement { headline, position: weight.position }]
    points = points.add(scaled_rate(count, denominator).mul_int(weight.views))
  }

  points
}

spec fn is_fair(counts: [Count], scores: [Score]) -> Bool {
  every own in scores {
    every other in scores {
      if is_outdone(counts, own.headline, other.headline) {
        own.points.value() < other.points.value()
      }
    }
  }
}

// Returns none if there's too little to compare.
pub fn fair_rates(counts: [Count], candidates: [Int]) -> FairRates? {
  claim if result is some(rates) { rates.scores.map(score => score.headline) == candidates }
  claim if result is some(rates) { is_fair(counts, rates.scores) }

  if candidates.size < 2 { return none }
  seen = seen_in(counts)
  weights = weights_of(seen, candidates)
  total_weight = weights.sum(weight => i128(weight.views))
  if total_weight < min_total_weight { return none }

  denominator = common_denominator(seen)
  scores = candidates.map(headline => {
    Score { headline, points: points_of(seen, headline, weights, denominator) }
  })

  prove every own in scores {
    every other in scores {
      if is_outdone(counts, own.headline, other.headline) {
        own.points.value() < other.points.value()
      }
    }
  } by {
    outdone_earns_less(counts, seen, own.headline, other.headline, weights, denominator.value())
  }

  FairRates { scores, scale: denominator.mul(Integer.from_i128(total_weight)) }
}

// The highest rate leads, and a tie goes to the lowest number.
spec fn leads(top: Score, scores: [Score]) -> Bool {
  every other in scores {
    other.points.value() < top.points.value()
      or (other.points.value() == top.points.value() and other.headline >= top.headline)
  }
}

pub fn FairRates.leader(self) -> Int {
  claim any top in @scores { top.headline == result and leads(top, @scores) }

  var best = 0
  for index, score in @scores {
    invariant (index == 0 and best == 0)
      or (0 <= best < index and leads(@scores[best], @scores[..index]))

    order = score.points.compare(@scores[best].points)
    if order > 0 or (order == 0 and score.headline < @scores[best].headline) { best = index }
  }

  @scores[best].headline
}

// Returns a candidate's rate as a percentage with two decimals, such as "3.13%" for 1 in 32.
pub fn FairRates.percentage(self, headline: Int) -> Text? {
  score = try @scores.first_where(score => score.headline == headline)
  rounded = score.points.mul_int(10_000).div_rounded(@scale, :half_up)

  // A file that was edited may have far more clicks than views.
  hundredths = rounded?.to_i128() else panic("a rate is no larger than a count of clicks")
  "{hundredths / 100}.{Int(hundredths % 100).zero_pad(2)}%"
}

pub fn leader_of(counts: [Count], candidates: [Int]) -> Int? {
  // A candidate never leads if another is better in every position where both were seen.
  claim if result is some(number) {
    candidates.has(number) and every rival in candidates { not is_outdone(counts, number, rival) }
  }

  fair_rates(counts, candidates)?.leader()
}
