// Chooses the fillers for a gap. No one search finds the best fit, so a first fit is made and
// others are tried in turn, each of which replaces it if `ranking.improves_on` says so. Each takes
// time, so it's tried only where it could win.

must only panic explicitly

import ./closing
import ./fillers
import ./gap { Gap }
import ./ranking
import ./reel { Reel }
import ./rounds { Rounds }
import ./search
import ../timeline { Frame }

pub fn best_fit(gap: Gap) -> Reel {
  claim gap.is_fitted_by(result)

  if gap.is_mixed() { fit_of_both_kinds(gap) } else { fit_of_one_kind(gap) }
}

// With no trailer to favor over a plain filler, they go by age first.
fn fit_of_one_kind(gap: Gap) -> Reel {
  claim gap.is_fitted_by(result)

  var best = search.fit(gap, gap.queue(:by_age))

  // That took no account of what has aired in the gap. If it matters, they're tried in rounds too.
  if not gap.turns.is_empty() and best.refill_by is none and ranking.repeats_in(gap, best) > 0 {
    rounds = Rounds(gap)
    consider(gap, search.fit(gap, rounds.queue), edit best)
    if ranking.lead_in(gap, best).is_out_of_order { best = rounds.in_order(best) }
  }

  best
}

// The first fit has the trailers first in each round, and the others keep to that less and less.
// Whichever wins then gives the trailers what room it can.
fn fit_of_both_kinds(gap: Gap) -> Reel {
  claim gap.is_fitted_by(result)

  rounds = Rounds(gap)
  once = search.without_repeats(gap, rounds.queue)
  var best = search.with_repeats(gap, rounds.queue, once)

  // Nothing improves on a fit that covers all it can without a repeat.
  most = most_covered(gap)
  if once.total < most {
    // The same rounds, with a better choice of fillers for the last.
    if may_gain_by_last_round(gap, best, most) and rounds.with_last_round_searched() is some(fit) {
      consider(gap, fit, edit best)
    }

    // The fit that the gap would have if no filler were a trailer.
    if may_gain_by_age(gap, best, most) {
      consider(gap, search.fit(gap, gap.queue(:by_age), reach_by_age(gap, once)), edit best)
    }

    // Any order at all that closes the gap.
    if may_gain_by_closing(gap, best, most) and closing.exact_fit(gap) is some(fit) {
      consider(gap, fit, edit best)
    }
  }

  rounds.with_trailers_first(best)
}

// A gap that's too long to plan to its end has no last round yet.
fn may_gain_by_last_round(gap: Gap, best: Reel, most: Frame) -> Bool {
  best.refill_by is none and not is_settled(gap, best, most)
}

// Only a full reel beats one that's cut short for its size. And only where the search isn't exact
// can another order save the repeats of a fit that's settled.
fn may_gain_by_age(gap: Gap, best: Reel, most: Frame) -> Bool {
  (best.refill_by is none or reel.could_fill(gap.pool.offers, gap.length()))
    and not (is_searched_exactly(gap) and is_settled(gap, best, most))
}

fn may_gain_by_closing(gap: Gap, best: Reel, most: Frame) -> Bool {
  best.refill_by is none and best.total < most == gap.length()
}

// Where the search is exact, the same fillers get just as far without repeats in any order. Knowing
// how far lets the second search stop early.
fn reach_by_age(gap: Gap, once: Reel) -> Frame {
  has_same_fillers = gap.turns.is_empty()
  if has_same_fillers and is_searched_exactly(gap) {
    max(once.end(), gap.pool.prepared_by)
  } else {
    gap.deadline
  }
}

fn is_searched_exactly(gap: Gap) -> Bool { gap.length() <= fillers.longest_search }

// It covers the most that any fit could, and no filler misses a round.
fn is_settled(gap: Gap, chosen: Reel, most: Frame) -> Bool {
  chosen.total == most and ranking.lead_in(gap, chosen).of_any == 0
}

fn consider(gap: Gap, take other: Reel, edit best: Reel) {
  claim identical(best, other) or identical(best, old best)

  if ranking.improves_on(gap, other, best) { best = other }
}

// No fit covers more of the gap than this. Clips that all last whole seconds can't close an odd
// one.
fn most_covered(gap: Gap) -> Frame {
  var step = 0
  for filler in gap.usable_fillers() {
    step = if filler.shortest < filler.length { 1 } else { step.gcd(filler.length) }
  }

  if step > 0 { gap.length() - gap.length() % step } else { 0 }
}
