// Plain fillers can close a gap by luck: another may open it, and it's fitted again after each
// call. With trailers first that luck would differ, so any such fit has to be found at the outset.

must only panic explicitly

import ./favoring { Part }
import ./fillers { Offer, Runs }
import ./gap { Gap }
import ./reel { Reel }
import ./rounds { Rounds }
import ../timeline { Frame }

// A search goes back on a choice only where a filler is shorter than another's pause. It gives up
// after this many steps, so that a call stays quick.
const most_steps = 2000

// Returns a fit with no holding picture, if there's one that keeps all but the last whole round.
// Those rounds have the trailers first if they can, but it matters which fillers they leave
// pausing.
pub fn exact_fit(gap: Gap) -> Reel? {
  claim if result is some(chosen) { gap.is_fitted_by(chosen) }

  var runs: Runs? = none
  for favors_trailers in [true, false] {
    rounds = Rounds(gap, favors_trailers)
    var whole = rounds.whole(keeps_last: false)
    whole.take_turns_until(max(gap.deadline - fillers.longest_search, 0))
    if whole.total < whole.end() - gap.start { continue }

    // Those rounds can be shortened to leave a total that the others can make.
    (least, most) = (gap.deadline - whole.end(), min(whole.room(), fillers.longest_search))
    offers = whole.queue.offers()
    if runs is none { runs = Runs(offers, most) }
    known = try runs
    openers = offers.filter(offer => offer.ready <= whole.end())
    if known.first_total(openers, least, most) is some(total)
        and shortened(rounds, whole, total - least) is some(first)
        and closed(first, known) is some(chosen) {
      return chosen
    }

    if whole.showings.is_empty() { break }
  }

  none
}

// Returns the same fillers with no break, less this many frames. The last are shortened first.
fn shortened(rounds: Rounds, whole: Reel, frames: Frame) -> Reel? {
  claim if result is some(chosen) { rounds.gap.is_fitted_by(chosen) }

  var chosen = rounds.empty_reel()
  var spare = max(whole.room() - (whole.deadline - whole.end()) - frames, 0)
  for showing in whole.showings {
    extra = min(showing.length() - showing.filler.shortest, spare)
    if not chosen.play(showing.filler.media, chosen.end(), showing.filler.shortest + extra) {
      return none
    }

    spare -= extra
  }

  chosen
}

// A reel that's being filled, and the showings that could come next, with the best one last.
data Attempt { reel: Reel, options: List<Part> }

// Returns the reel filled to its end. A filler misses its turn only if that couldn't be done after
// it.
fn closed(take first: Reel, runs: Runs) -> Reel? {
  claim if result is some(full) {
    (full.start, full.deadline) == (first.start, first.deadline) and full.names_no_more_than(first)
  }

  empty = Reel(first.queue, first.end(), first.deadline)
  var attempts: List<Attempt> = [Attempt { options: options_after(empty, runs), reel: empty }]

  // What can follow a frame depends only on which fillers are pausing then.
  var tried = Set<(Frame, List<Offer>)>()
  for _ in 0..most_steps {
    edit attempt = attempts.last() else return none
    part = attempt.options.pop() else {
      _ = attempts.pop()
      continue
    }

    var next = copy attempt.reel
    if not next.play(part.offer.filler.media, next.end(), part.frames) { continue }
    if next.is_full() {
      var full = first
      return if full.play_all(next.showings) { full } else { none }
    }

    state = (next.end(), next.queue.offers().filter(offer => offer.ready > next.end()))
    if tried.has(state) { continue }

    tried.add(state)
    attempts.push(Attempt { options: options_after(next, runs), reel: next })
  }

  none
}

// Returns the fillers that could open a run of just what's left, with the first in turn last.
fn options_after(chosen: Reel, runs: Runs) -> List<Part> {
  now = chosen.end()
  chosen.queue.with_leaders_last().reversed().filter_map(offer => {
    if offer.ready > now { return none }
    Part { offer, frames: try runs.opening(offer.filler, chosen.deadline - now) }
  })
}
