// Works out the candidates' fair rates, and which of them leads. Every candidate's click rates are
// averaged with the same weights, so having been shown in better positions is no advantage.
import big { Integer }
import ./journal { Count }
import ./ledger { Placement }

const min_total_weight = 100

// A candidate's fair rate is exactly its score divided by `scale`. Floats could break a tie.
pub type FairRates { scores: List<Score>, scale: Integer }

data Score { headline: Int, points: Integer }
data Weight { position: Int, views: Int }

// The counts that have at least one view.
type Seen = Map<Placement, Count>

fn seen_in(counts: [Count]) -> Seen {
  var seen: Seen = Map()
  for count in counts {
    if count.views > 0 {
      seen[Placement { headline: count.headline, position: count.position }] = count
    }
  }

  seen
}

// Returns the fewest views that any candidate has in that position.
fn weight_at(seen: Seen, candidates: [Int], position: Int) -> Int {
  views = candidates.map(headline => seen.get(Placement { headline, position })?.views else 0)
  views.min() else panic("there are candidates")
}

// Returns the positions that have weight.
fn weights_of(seen: Seen, candidates: [Int]) -> List<Weight> {
  var weights = List<Weight>()
  for placement, _ in seen {
    if placement.headline != candidates[0] { continue }
    views = weight_at(seen, candidates, placement.position)
    if views > 0 { weights.push(Weight { position: placement.position, views }) }
  }

  weights
}

// Returns a number that makes every click rate whole when it's multiplied by it.
fn common_denominator(seen: Seen) -> Integer {
  var product = Integer.from_int(1)
  for views in Set.of(seen.map((_, count) => count.views)) { product = product.mul_int(views) }
  product
}

fn scaled_rate(count: Count, denominator: Integer) -> Integer {
  share = denominator.div_rem_floor(Integer.from_int(count.views)) else panic("it was seen")
  share.quotient.mul_int(count.clicks)
}

fn points_of(seen: Seen, headline: Int, weights: [Weight], denominator: Integer) -> Integer {
  var points = Integer.from_int(0)
  for weight in weights {
    count = seen[Placement { headline, position: weight.position }]
    points = points.add(scaled_rate(count, denominator).mul_int(weight.views))
  }

  points
}

// Returns none if there's too little to compare.
pub fn fair_rates(counts: [Count], candidates: [Int]) -> FairRates? {
  if candidates.size < 2 { return none }
  seen = seen_in(counts)
  weights = weights_of(seen, candidates)
  total_weight = weights.sum(weight => i128(weight.views))
  if total_weight < min_total_weight { return none }

  denominator = common_denominator(seen)
  scores = candidates.map(headline => {
    Score { headline, points: points_of(seen, headline, weights, denominator) }
  })

  FairRates { scores, scale: denominator.mul(Integer.from_i128(total_weight)) }
}

// The highest rate leads, and a tie goes to the lowest number.
pub fn FairRates.leader(self) -> Int {
  var best = 0
  for index, score in @scores {
    order = score.points.compare(@scores[best].points)
    if order > 0 or (order == 0 and score.headline < @scores[best].headline) { best = index }
  }

  @scores[best].headline
}

// Returns a candidate's rate as a percentage with two decimals, such as "3.13%" for 1 in 32.
pub fn FairRates.percentage(self, headline: Int) -> Text? {
  score = try @scores.first_where(score => score.headline == headline)
  rounded = score.points.mul_int(10_000).div_rounded(@scale, :half_up)
  hundredths = rounded?.to_int() else panic("a rate is from 0 to 100%")
  "{hundredths / 100}.{(hundredths % 100).zero_pad(2)}%"
}

pub fn leader_of(counts: [Count], candidates: [Int]) -> Int? {
  fair_rates(counts, candidates)?.leader()
}
