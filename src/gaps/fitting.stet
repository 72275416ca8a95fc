// Chooses the fillers for a gap.

must only panic explicitly

import ./closing
import ./fillers
import ./gap { Gap }
import ./ranking
import ./reel { Reel }
import ./rounds { Rounds }
import ./search
import ../timeline { Frame }

// Returns the fit that leaves the least holding picture, of those that are tried. In a tie, that's
// the one that keeps closest to the rounds.
pub fn best_fit(gap: Gap) -> Reel {
  claim gap.is_fitted_by(result)

  if gap.is_mixed() {
    rounds = Rounds(gap)
    return rounds.with_trailers_first(fit_with_trailers(gap, rounds))
  }

  // This may use a filler that has aired in the gap just like one that hasn't.
  var best = search.fit(gap, gap.queue(:by_age))
  if not gap.turns.is_empty() and best.refill_by is none and ranking.repeats_in(gap, best) > 0 {
    rounds = Rounds(gap)
    consider(gap, search.fit(gap, rounds.queue), edit best)
    if ranking.lead_in(gap, best).is_out_of_order { return rounds.in_order(best) }
  }

  best
}

// Each fit takes time, so it's skipped wherever it can't win.
fn fit_with_trailers(gap: Gap, rounds: Rounds) -> Reel {
  once = search.without_repeats(gap, rounds.queue)
  var best = search.with_repeats(gap, rounds.queue, once)

  most = most_covered(gap)
  if once.total == most { return best }
  if best.refill_by is not none and not reel.could_fill(gap.pool.offers, gap.length()) {
    return best
  }

  if best.refill_by is none
      and not is_settled(gap, best, most)
      and rounds.with_last_round_searched() is some(searched) {
    consider(gap, searched, edit best)
  }

  // Where the search is exact, any order gets just as far without repeats.
  is_searched = gap.length() <= fillers.longest_search
  if is_searched and is_settled(gap, best, most) { return best }

  // This is the fit if no filler were a trailer. Knowing how far its search gets lets it stop
  // early.
  limit = if is_searched and gap.turns.is_empty() {
    max(once.end(), gap.pool.prepared_by)
  } else {
    gap.deadline
  }

  consider(gap, search.fit(gap, gap.queue(:by_age), limit), edit best)

  if best.total < most == gap.length()
      and best.refill_by is none
      and closing.exact_fit(gap) is some(exact) {
    return exact
  }

  best
}

// It covers the most that any fit could, and no filler misses a round.
fn is_settled(gap: Gap, chosen: Reel, most: Frame) -> Bool {
  chosen.total == most and ranking.lead_in(gap, chosen).of_any == 0
}

fn consider(gap: Gap, take other: Reel, edit best: Reel) {
  claim identical(best, other) or identical(best, old best)

  if ranking.improves_on(gap, other, best) { best = other }
}

// No fit covers more of the gap than this. Clips that all last whole seconds can't close an odd
// one.
fn most_covered(gap: Gap) -> Frame {
  var step = 0
  for filler in gap.usable_fillers() {
    step = if filler.shortest < filler.length { 1 } else { step.gcd(filler.length) }
  }

  if step > 0 { gap.length() - gap.length() % step } else { 0 }
}
