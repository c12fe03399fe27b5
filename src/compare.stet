// Decides whether one headline is clearly worse than another.
//
// Two headlines are compared only within each page position, and the differences are added up, as
// in the Mantel-Haenszel test. An ordinary test would find a difference sooner or later if it were
// repeated as the counts grew, so the threshold is Robbins's normal mixture boundary, which allows
// any number of looks.
import ./ledger { Placement, Tally }

// The accepted chance that a trial of equally good headlines retires one of them.
const risk = 0.05

// Tunes the boundary to be tightest at some hundreds of clicks. It also keeps a handful of clicks
// from deciding anything, where the normal approximation would be poor.
const tuning_variance = 25.0

pub type Tallies = Map<Placement, Tally>
pub data Loss { loser: Int, beaten_by: Int }

// There's a position where both were seen, and the headline had the lower click rate.
pub spec fn is_behind_somewhere(tallies: Tallies, headline: Int, rival: Int) -> Bool {
  any placement, own in tallies {
    placement.headline == headline
      and tallies.get(Placement { headline: rival, position: placement.position }) is some(other)
      and has_lower_rate(own, other)
  }
}

spec fn has_lower_rate(own: Tally, rival: Tally) -> Bool {
  own.clicks * rival.views < rival.clicks * own.views
}

// How many clicks a headline fell short of what it would get if it were as good as its rival.
data Shortfall { clicks: F64 = 0.0, variance: F64 = 0.0 }

fn Shortfall.add_position(edit self, own: Tally, rival: Tally) {
  claim if @clicks > 0.0 { old @clicks > 0.0 or has_lower_rate(own, rival) }

  if own.views == 0 or rival.views == 0 { return }
  (own_views, rival_views) = (F64(own.views), F64(rival.views))
  views = own_views + rival_views
  clicks = F64(own.clicks) + F64(rival.clicks)

  // The gap is worked out in integers, so that rounding can't give it the wrong sign.
  gap = rival.clicks * own.views - own.clicks * rival.views
  proof quotient_keeps_sign(gap, views)
  @clicks += F64(gap) / views
  @variance += own_views * rival_views * clicks * (views - clicks) / (views * views * (views - 1.0))
}

proof fn quotient_keeps_sign(gap: Int, views: F64) {
  require 1.0 <= views <= 1e20
  claim if -(1 << 63) <= gap <= 0 { F64(gap) / views <= 0.0 }
}

// A position where only one of the two was seen says nothing about them.
fn shortfall(tallies: Tallies, headline: Int, rival: Int) -> Shortfall {
  claim if result.clicks > 0.0 { is_behind_somewhere(tallies, headline, rival) }

  var total = Shortfall {}
  for placement, own in tallies {
    if placement.headline != headline { continue }
    if tallies.get(Placement { ..placement, headline: rival }) is some(other) {
      total.add_position(own, other)
    }
  }

  total
}

// Returns the shortfall as a multiple of the threshold, so that it's clear if this is above 1.
fn Shortfall.strength(self, pair_risk: F64) -> F64 {
  claim if result > 1.0 { @clicks > 0.0 }

  if @clicks <= 0.0 { return 0.0 }
  spread = @variance + tuning_variance
  @clicks / (spread * ((spread / tuning_variance).ln() - 2.0 * pair_risk.ln())).sqrt()
}

// Returns the contender that's most clearly worse than another, if any is. The risk is divided
// among all pairs of the `submitted` headlines, including those that have left the trial.
pub fn clearest_loss(tallies: Tallies, contenders: [Int], submitted: Int) -> Loss? {
  claim if result is some(loss) {
    contenders.has(loss.loser) and contenders.has(loss.beaten_by) and loss.loser != loss.beaten_by
  }

  // However the positions were shared out, they alone can't make a headline lose.
  claim if result is some(loss) { is_behind_somewhere(tallies, loss.loser, loss.beaten_by) }

  pair_risk = risk / (F64(submitted) * (F64(submitted) - 1.0) / 2.0)
  var clearest: Loss? = none, strongest = 1.0
  for loser in contenders {
    invariant strongest >= 1.0

    for rival in contenders {
      if rival == loser { continue }
      strength = shortfall(tallies, loser, rival).strength(pair_risk)
      if strength > strongest {
        (clearest, strongest) = (Loss { loser, beaten_by: rival }, strength)
      }
    }
  }

  clearest
}
