// Chooses the fillers for a gap.

part of gap

// Returns the fit that leaves the least holding picture, of those that are tried. In a tie, that's
// the one that keeps closest to the rounds.
pub fn Gap.best_fit(self, start: Frame, deadline: Frame) -> Reel {
  proved require start <= deadline
  claim (result.start, result.deadline) == (start, deadline) and result.draws_on(@pool.offers)

  if @is_mixed() {
    fair = @in_rounds()
    return fair.with_trailers_first(@fit_with_trailers(fair, start, deadline))
  }

  // This may use a filler that has aired in the gap just like one that hasn't.
  var best = @with_repeats(@without_repeats(start, deadline))
  if not @turns.is_empty() and best.refill_by is none and ranking.repeats_in(self, best) > 0 {
    fair = @in_rounds()
    @consider(fair.with_repeats(fair.without_repeats(start, deadline)), edit best)
    if ranking.lead_in(self, best).is_out_of_order and best.showings.first() is some(first) {
      return fair.arranged(fair.parts_of(best), first.start, best) else best
    }
  }

  best
}

// `fair` is this pool in rounds. Each fit takes time, so it's skipped wherever it can't win.
fn Gap.fit_with_trailers(self, fair: Gap, start: Frame, deadline: Frame) -> Reel {
  proved require start <= deadline and are_among(fair.pool.offers, @pool.offers)
  claim (result.start, result.deadline) == (start, deadline) and result.draws_on(@pool.offers)

  once = fair.without_repeats(start, deadline)
  var best = fair.with_repeats(once)

  most = @most_of(deadline - start)
  if once.total == most { return best }
  if best.refill_by is not none and not reel.could_fill(@pool.offers, deadline - start) {
    return best
  }

  if best.refill_by is none
      and not @is_settled(best, most)
      and fair.with_last_round_searched(start, deadline) is some(searched) {
    @consider(searched, edit best)
  }

  // Where the search is exact, any order gets just as far without repeats.
  is_searched = deadline - start <= fillers.longest_search
  if is_searched and @is_settled(best, most) { return best }

  // This is the fit if no filler were a trailer. Knowing how far its search gets lets it stop
  // early.
  limit = if is_searched and @turns.is_empty() {
    max(once.end(), @pool.prepared_by)
  } else {
    deadline
  }

  @consider(@with_repeats(@without_repeats(start, deadline, limit)), edit best)

  if best.total < most == deadline - start
      and best.refill_by is none
      and @exact_fit(start, deadline) is some(exact) {
    return exact
  }

  best
}

// It covers the most that any fit could, and no filler misses a round.
fn Gap.is_settled(self, chosen: Reel, most: Frame) -> Bool {
  chosen.total == most and ranking.lead_in(self, chosen).of_any == 0
}

fn Gap.consider(self, take other: Reel, edit best: Reel) {
  claim identical(best, other) or identical(best, old best)

  if ranking.improves_on(self, other, best) { best = other }
}

// No fit covers more of the gap than this. Clips that all last whole seconds can't close an odd
// one.
fn Gap.most_of(self, gap: Frame) -> Frame {
  var step = 0
  for offer in @offers_within(gap) {
    step = if offer.filler.shortest < offer.filler.length {
      1
    } else {
      step.gcd(offer.filler.length)
    }
  }

  if step > 0 { gap - gap % step } else { 0 }
}

// Returns a fit with repeats, if that leaves less holding picture than the one without. They can
// follow that fit, or else the fillers can just take turns from the start of the gap.
fn Gap.with_repeats(self, take once: Reel) -> Reel {
  claim (result.start, result.deadline) == (once.start, once.deadline)
  claim if once.draws_on(@pool.offers) { result.draws_on(@pool.offers) }

  // So it's never worse, and a gap that's closed without a repeat gets none.
  claim result.total > once.total or result.showings == once.showings

  if once.is_full() or @is_provisional { return once }

  var turns = Reel(@pool.offers, @pool.pause, once.start, once.deadline)
  turns.top_up()
  is_gain = turns.total > once.total
  if is_gain and turns.refill_by is not none { return turns }

  var extended = once
  extended.top_up()
  if is_gain and turns.total >= extended.total { turns } else { extended }
}

// Returns the best fit that plays each filler at most once. It needn't search beyond `limit`.
pub fn Gap.without_repeats(
  self,
  start: Frame,
  deadline: Frame,
  limit: Frame = end_of_time,
) -> Reel {
  proved require start <= deadline
  claim (result.start, result.deadline) == (start, deadline) and result.draws_on(@pool.offers)

  reach = min(limit, deadline)
  var chosen = Reel(@pool.offers, @pool.pause, start, deadline)
  var untried =
    @pool.offers.filter(offer => not offer.has_aired and some(offer.filler.media) != @opener)

  // The fillers that aren't ready when the others run out get what's left, once they are.
  var from = start
  while from < reach {
    invariant (chosen.start, chosen.deadline) == (start, deadline) and chosen.end() <= from
    invariant chosen.draws_on(@pool.offers) and are_among(untried, @pool.offers)
    decreases reach - from

    end = @best_lineup(untried, from, reach).add_to(edit chosen)
    untried.retain(offer => offer.ready > end)
    from = untried.map(offer => offer.ready).min() else break
  }

  chosen
}

// One unbroken run of fillers, with each one's frames.
data Lineup { start: Frame, offers: List<Offer>, frames: List<Frame>, total: Frame }

// Returns the frame at which the lineup ends.
fn Lineup.add_to(self, edit chosen: Reel) -> Frame {
  proved require fits(self, chosen.end(), chosen.deadline)
  claim (chosen.start, chosen.deadline) == old (chosen.start, chosen.deadline)
  claim result >= max(@start, chosen.end())
  claim every media: MediaId {
    if chosen.names(media) { (old chosen).names(media) or reel.is_offered(@offers, media) }
  }

  var end = @start
  for i, frames in @frames {
    invariant max(@start, chosen.end()) <= end and end + @frames[i..].sum() <= chosen.deadline

    if frames == 0 { continue }

    chosen.add(@offers[i], end, end + frames)
    end += frames
  }

  end
}

fn Gap.best_lineup(self, offers: [Offer], start: Frame, deadline: Frame) -> Lineup {
  proved require start <= deadline
  claim fits(result, start, deadline) and are_among(result.offers, offers)

  // From this frame on, the choice is free.
  free = min(max(start, @pool.prepared_by), deadline)
  var best = line_up(offers, free, deadline)

  // A gap can open sooner with a filler that's prepared already. That's as soon as it's ready, or
  // for a short one, just in time to last until the others are.
  var openings = Set<Frame>()
  for offer in offers.filter(offer => offer.ready < free and start < free) {
    soonest = max(start, offer.ready)
    openings.extend([soonest, max(soonest, free - offer.filler.length)])
  }

  for from in openings {
    if not start <= from < free { continue }

    lineup = line_up(offers, from, deadline)
    if is_better(lineup, best) { best = lineup }
  }

  best
}

fn line_up(offers: [Offer], start: Frame, deadline: Frame) -> Lineup {
  proved require start <= deadline
  claim fits(result, start, deadline) and result.start == start and are_among(result.offers, offers)

  order = in_turn(offers, start)
  frames = fillers.choose(order, deadline - start, start)
  Lineup { start, offers: order, total: frames.sum(), frames }
}

// Returns the fillers in the order that they could go on air from `start`. Those that are ready by
// then keep their order.
fn in_turn(offers: [Offer], start: Frame) -> List<Offer> {
  var order = copy offers
  order.sort_by_int(offer => max(offer.ready, start))
  order
}

// The one with less holding picture is better, or else the one that begins sooner.
fn is_better(a: Lineup, b: Lineup) -> Bool { (a.total, b.start) > (b.total, a.start) }

spec fn fits(lineup: Lineup, start: Int, deadline: Int) -> Bool {
  fillers.is_playable(lineup.offers, lineup.frames)
    and start <= lineup.start
    and lineup.start + lineup.frames.sum() <= deadline
}

spec fn are_among(offers: [Offer], others: [Offer]) -> Bool {
  every media: MediaId {
    if reel.is_offered(offers, media) { reel.is_offered(others, media) }
  }
}
