// Fits a gap from one queue of fillers, first without repeats and then with them.

must only panic explicitly

import ./fillers { Offer }
import ./gap { Gap }
import ./queue { Queue }
import ./reel { Reel }
import ../timeline { Frame, MediaId, end_of_time }

// Returns the queue's fillers that aren't repeats. One that goes by age takes no account of what
// has aired in the gap, so it leaves out only a filler that's still playing.
pub fn unaired(gap: Gap, queue: Queue) -> List<Offer> {
  claim every offer in result { queue.has(offer.filler.media) }

  var offers = queue.offers()
  if queue.sequence is :by_age {
    if gap.opener is some(media) { offers.retain(offer => offer.filler.media != media) }
  } else {
    offers.retain(offer => not gap.turns.has_aired(offer.filler.media))
  }

  offers
}

// Returns the best fit that plays each filler at most once. It needn't search beyond `limit`.
pub fn without_repeats(gap: Gap, queue: Queue, limit: Frame = end_of_time) -> Reel {
  proved require queue.draws_on(gap.pool)
  claim gap.is_fitted_by(result)

  reach = min(limit, gap.deadline)
  var chosen = gap.empty_reel(queue), untried = unaired(gap, queue)

  // The fillers that aren't ready when the others run out get what's left, once they are.
  var from = gap.start
  while from < reach {
    invariant gap.is_fitted_by(chosen) and chosen.end() <= from
    invariant are_among(untried, gap.pool.offers)
    decreases reach - from

    end = best_lineup(untried, from, reach, gap.pool.prepared_by).add_to(edit chosen)
    untried.retain(offer => offer.ready > end)
    from = untried.map(offer => offer.ready).min() else break
  }

  chosen
}

// Returns a fit with repeats, if that leaves less holding picture than the one without. They can
// follow that fit, or else the fillers can just take turns from the start of the gap.
pub fn with_repeats(gap: Gap, queue: Queue, take once: Reel) -> Reel {
  proved require queue.draws_on(gap.pool) and gap.is_fitted_by(once)
  claim gap.is_fitted_by(result)

  // So it's never worse, and a gap that's closed without a repeat gets none.
  claim result.total > once.total or result.showings == once.showings

  if once.is_full() or gap.is_provisional { return once }

  var turns = gap.empty_reel(queue)
  turns.top_up()
  is_gain = turns.total > once.total
  if is_gain and turns.refill_by is not none { return turns }

  var extended = once
  extended.top_up()
  if is_gain and turns.total >= extended.total { turns } else { extended }
}

// Returns the fit that those two steps come to.
pub fn fit(gap: Gap, queue: Queue, limit: Frame = end_of_time) -> Reel {
  proved require queue.draws_on(gap.pool)
  claim gap.is_fitted_by(result)

  with_repeats(gap, queue, without_repeats(gap, queue, limit))
}

// One unbroken run of fillers, with each one's frames.
data Lineup { start: Frame, offers: List<Offer>, frames: List<Frame>, total: Frame }

// Returns the frame at which the lineup ends.
fn Lineup.add_to(self, edit chosen: Reel) -> Frame {
  proved require fits(self, chosen.end(), chosen.deadline)
  claim (chosen.start, chosen.deadline) == old (chosen.start, chosen.deadline)
  claim result >= max(@start, chosen.end())
  claim every media: MediaId {
    if chosen.names(media) {
      (old chosen).names(media) or fillers.is_offered(@offers, media)
    }
  }

  var end = @start
  for i, frames in @frames {
    invariant max(@start, chosen.end()) <= end and end + @frames[i..].sum() <= chosen.deadline

    if frames == 0 { continue }

    chosen.add(@offers[i], end, end + frames)
    end += frames
  }

  end
}

fn best_lineup(offers: [Offer], start: Frame, deadline: Frame, prepared_by: Frame) -> Lineup {
  proved require start <= deadline
  claim fits(result, start, deadline) and are_among(result.offers, offers)

  // From this frame on, the choice is free.
  free = min(max(start, prepared_by), deadline)
  var best = line_up(offers, free, deadline)

  // A gap can open sooner with a filler that's prepared already. That's as soon as it's ready, or
  // for a short one, just in time to last until the others are.
  var openings = Set<Frame>()
  for offer in offers.filter(offer => offer.ready < free and start < free) {
    soonest = max(start, offer.ready)
    openings.extend([soonest, max(soonest, free - offer.filler.length)])
  }

  for from in openings {
    if not start <= from < free { continue }

    lineup = line_up(offers, from, deadline)
    if is_better(lineup, best) { best = lineup }
  }

  best
}

fn line_up(offers: [Offer], start: Frame, deadline: Frame) -> Lineup {
  proved require start <= deadline
  claim fits(result, start, deadline) and result.start == start and are_among(result.offers, offers)

  order = in_turn(offers, start)
  frames = fillers.choose(order, deadline - start, start)
  Lineup { start, offers: order, total: frames.sum(), frames }
}

// Returns the fillers in the order that they could go on air from `start`. Those that are ready by
// then keep their order.
pub fn in_turn(offers: [Offer], start: Frame) -> List<Offer> {
  var order = copy offers
  order.sort_by_int(offer => max(offer.ready, start))
  order
}

// The one with less holding picture is better, or else the one that begins sooner.
fn is_better(a: Lineup, b: Lineup) -> Bool { (a.total, b.start) > (b.total, a.start) }

spec fn fits(lineup: Lineup, start: Int, deadline: Int) -> Bool {
  fillers.is_playable(lineup.offers, lineup.frames)
    and start <= lineup.start
    and lineup.start + lineup.frames.sum() <= deadline
}

spec fn are_among(offers: [Offer], others: [Offer]) -> Bool {
  every media: MediaId {
    if fillers.is_offered(offers, media) { fillers.is_offered(others, media) }
  }
}
