// Decides whether one headline is clearly worse than another.
//
// Two headlines are compared only within each page position, and the differences are added up, as
// in the Mantel-Haenszel test. An ordinary test would find a difference sooner or later if it were
// repeated as the counts grew, so the threshold is Robbins's normal mixture boundary, which allows
// any number of looks.
import ./ledger { Placement, Tally }

// The accepted chance that a trial of equally good headlines retires one of them.
const risk = 0.05

// Tunes the boundary to be tightest at some hundreds of clicks. It also keeps a handful of clicks
// from deciding anything, where the normal approximation would be poor.
const tuning_variance = 25.0

pub type Tallies = Map<Placement, Tally>
pub data Loss { loser: Int, beaten_by: Int }

// How many clicks a headline fell short of what it would get if it were as good as its rival.
data Shortfall { clicks: F64 = 0.0, variance: F64 = 0.0 }

fn Shortfall.add_position(edit self, own: Tally, rival: Tally) {
  (own_views, rival_views) = (F64(own.views), F64(rival.views))
  views = own_views + rival_views
  clicks = F64(own.clicks) + F64(rival.clicks)
  @clicks += (F64(rival.clicks) * own_views - F64(own.clicks) * rival_views) / views
  @variance += own_views * rival_views * clicks * (views - clicks) / (views * views * (views - 1.0))
}

// A position where only one of the two was seen says nothing about them.
fn shortfall(tallies: Tallies, headline: Int, rival: Int) -> Shortfall {
  var total = Shortfall {}
  for placement, own in tallies {
    if placement.headline != headline { continue }
    if tallies.get(Placement { ..placement, headline: rival }) is some(other) {
      total.add_position(own, other)
    }
  }

  total
}

// Returns the shortfall as a multiple of the threshold, so that it's clear if this is above 1.
fn Shortfall.strength(self, pair_risk: F64) -> F64 {
  spread = @variance + tuning_variance
  @clicks / (spread * ((spread / tuning_variance).ln() - 2.0 * pair_risk.ln())).sqrt()
}

// Returns the contender that's most clearly worse than another, if any is. The risk is divided
// among all pairs of the `submitted` headlines, including those that have left the trial.
pub fn clearest_loss(tallies: Tallies, contenders: [Int], submitted: Int) -> Loss? {
  claim if result is some(loss) {
    contenders.has(loss.loser) and contenders.has(loss.beaten_by) and loss.loser != loss.beaten_by
  }

  pair_risk = risk / (F64(submitted) * (F64(submitted) - 1.0) / 2.0)
  var clearest: Loss? = none, strongest = 1.0
  for loser in contenders {
    for rival in contenders {
      if rival == loser { continue }
      strength = shortfall(tallies, loser, rival).strength(pair_risk)
      if strength > strongest {
        (clearest, strongest) = (Loss { loser, beaten_by: rival }, strength)
      }
    }
  }

  clearest
}
