// Plain fillers can close a gap by luck: another may open it, and it's fitted again after each
// call. With trailers first that luck would differ, so any such fit has to be found at the outset.

part of gaps

// A search goes back on a choice only where a filler is shorter than another's rest. It gives up
// after this many steps, so that a call stays quick.
const most_steps = 2000

// Returns a fit with no holding picture, if there's one that keeps all but the last whole round.
// Those rounds have the trailers first if they can, but it matters which fillers they leave
// resting.
fn Pool.exact_fit(self, start: Frame, deadline: Frame) -> Reel? {
  proved require start <= deadline
  claim if result is some(chosen) {
    (chosen.start, chosen.deadline) == (start, deadline) and chosen.draws_on(@offers)
  }

  var runs: Runs? = none
  for is_favoring in [true, false] {
    var chosen = @in_rounds(is_favoring).whole_rounds(start, deadline, keeps_last: false)
    chosen.take_turns_until(max(deadline - fillers.longest_search, 0))
    from = chosen.end()
    if deadline - from > fillers.longest_search or chosen.total < from - start { continue }

    if runs is none { runs = Runs(chosen.offers, deadline - from) }
    if runs is some(known)
        and closed(Reel(chosen.offers, @rest, from, deadline), known) is some(last)
        and chosen.play_all(last.showings) {
      return chosen
    }

    if chosen.showings.is_empty() { break }
  }

  none
}

// A reel that's being filled, and the showings that could come next, with the best one last.
data Attempt { reel: Reel, options: List<Part> }

// Returns the reel filled to its end. A filler misses its turn only if that couldn't be done after
// it.
fn closed(take empty: Reel, runs: Runs) -> Reel? {
  var attempts: List<Attempt> = [Attempt { options: options_after(empty, runs), reel: empty }]

  // What can follow a frame depends only on which fillers are resting then.
  var tried = Set<(Frame, List<Offer>)>()
  for _ in 0..most_steps {
    edit attempt = attempts.last() else return none
    part = attempt.options.pop() else {
      _ = attempts.pop()
      continue
    }

    var next = copy attempt.reel
    if not next.play(part.offer.filler.media, next.end(), part.frames) { continue }
    if next.is_full() { return next }

    resting = next.offers.filter(offer => offer.ready > next.end())
    state = (next.end(), resting.map(offer => Offer { ..offer, turns: 0 }))
    if tried.has(state) { continue }

    tried.add(state)
    attempts.push(Attempt { options: options_after(next, runs), reel: next })
  }

  none
}

// Returns the fillers that could open a run of just what's left, with the first in turn last. A
// trailer that's a round ahead of a plain filler waits behind them all.
fn options_after(chosen: Reel, runs: Runs) -> List<Part> {
  now = chosen.end()
  due = chosen.offers.filter(offer => not offer.is_favored).map(offer => offer.turns).min()
  order = chosen.offers.sorted_by(offer => offer.is_favored and offer.turns > (due else 0))
  order.reversed().filter_map(offer => {
    if offer.ready > now { return none }
    Part { offer, frames: try runs.opening(offer.filler, chosen.deadline - now) }
  })
}
