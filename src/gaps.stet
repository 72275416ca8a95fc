// Closes the gap before a fixed start, with the fillers that can be ready in time.

must only panic explicitly

part gaps/closing, gaps/favoring, gaps/keeping, gaps/rounds

import ./gaps/fillers { Filler, Offer, Runs }
import ./gaps/reel { Reel, Showing }
import ./rotation { Turns }
import ./timeline { Frame, MediaId, Slot, Timeline, end_of_time, frames_after, keeps }

// The filler that has been on air from `since`, and the frame at which the last plan left it.
pub data Playing { filler: Filler, since: Frame, planned_end: Frame }

// A cut that an earlier plan made doesn't bind a later one, so this is never before its shortest.
pub fn Playing.wanted_end(self) -> Frame { max(@planned_end, @first_end()) }

fn Playing.first_end(self) -> Frame { frames_after(@since, @filler.shortest) }

pub fn Playing.last_end(self) -> Frame { frames_after(@since, @filler.length) }

// Returns what's left of it as a filler of its own, if it has a choice of ends between these
// frames.
fn Playing.remainder(self, now: Frame, earliest: Frame, deadline: Frame) -> Filler? {
  first_end = max(max(@first_end(), earliest), now + 1)
  last_end = min(@last_end(), deadline)
  if first_end >= last_end { return none }
  Filler { ..@filler, length: last_end - now, shortest: first_end - now }
}

pub data Pool {
  // The one that aired longest ago comes first.
  offers: List<Offer> = [],

  // The frame by which each trailer has to be over.
  expiries: Map<MediaId, Frame> = Map(),

  // The frame by which a filler could be ready, if it were asked for now.
  prepared_by: Frame = 0,

  // The frames that must pass after a filler, before it's played again.
  pause: Frame = 0,

  // The fillers that have aired in the gap that's open now.
  turns: Turns = Turns(),

  // The filler that the next gap has opened with already, so that it would be a repeat there.
  opened_with: MediaId? = none,

  // If a gap was too long to fill to its end, it has to be planned again by this frame.
  refill_by: Frame = end_of_time,

  // The gaps of the last plan that have yet to be filled again, with the next one last.
  earlier: List<Frozen<Gap>> = [],

  // The gaps that have been filled, in their order.
  gaps: List<Frozen<Gap>> = [],
}

// One unbroken run of fillers, with each one's frames.
data Lineup { start: Frame, offers: List<Offer>, frames: List<Frame>, total: Frame }

// How well a gap is filled. The greater is the better.
data Merit {
  is_exact_without_repeats: Bool,
  covered: Int,

  // The trailers that are left out, as a negative number.
  trailers: Int,

  // If there's to be a holding picture either way, the filler on air doesn't stop short for it.
  plays_until: Frame,
}

Merit is Ordered

// No other end for the filler on air would be better, given whether it may yield to a trailer.
fn Merit.is_final(self, may_yield: Bool) -> Bool {
  @is_exact_without_repeats and (@trailers == 0 or not may_yield)
}

// Fills the timeline up to the deadline, and uses the holding picture for what's left over.
pub fn Pool.fill(edit self, edit timeline: Timeline, deadline: Frame) {
  proved require timeline.end <= deadline
  claim timeline.start == old timeline.start and timeline.end == deadline
  claim adds_no_item(old timeline.slots, timeline.slots)
  claim identical(@expiries, old @expiries)
    and adds_nothing_expired(old timeline.slots, timeline.slots, @expiries)

  // An item ends the gap that's open now.
  if not @turns.is_empty() and timeline.slots.any(slot => slot.source is :item(_)) {
    @turns = Turns()
  }

  @drop_expired(deadline)
  chosen = @no_worse_than_before(@best_fit(timeline.end, deadline), timeline.start)
  prove every showing in chosen.showings {
    chosen.names(showing.filler.media) and showing.end <= expiry(@expiries, showing.filler.media)
  }

  for showing in chosen.showings {
    timeline.hold_until(showing.start)
    timeline.add(:filler(showing.filler.media), showing.end)
    @note_played(showing.filler.media, showing.end)
  }

  (@opened_with, @turns) = (none, Turns())
  if chosen.refill_by is some(frame) { @refill_by = min(@refill_by, frame) }
  timeline.hold_until(deadline)
}

// Gaps are filled in their order, so a trailer that's stale in this one is of no more use.
fn Pool.drop_expired(edit self, deadline: Frame) {
  @offers.retain(offer => deadline <= expiry(@expiries, offer.filler.media))
}

// A plain filler never expires.
pub fn expiry(expiries: Map<MediaId, Frame>, media: MediaId) -> Frame {
  expiries.get(media) else end_of_time
}

// Returns the fit that leaves the least holding picture, of those that are tried. In a tie, that's
// the one that keeps closest to the rounds.
fn Pool.best_fit(self, start: Frame, deadline: Frame) -> Reel {
  proved require start <= deadline
  claim (result.start, result.deadline) == (start, deadline) and result.draws_on(@offers)

  if @is_mixed() {
    fair = @in_rounds()
    return fair.with_trailers_first(@fit_with_trailers(fair, start, deadline))
  }

  // This may use a filler that has aired in the gap just like one that hasn't.
  var best = @with_repeats(@without_repeats(start, deadline))
  if not @turns.is_empty() and best.refill_by is none and @repeats_in(best) > 0 {
    fair = @in_rounds()
    fair.consider(fair.with_repeats(fair.without_repeats(start, deadline)), edit best)
    if fair.lead_in(best).is_out_of_order and best.showings.first() is some(first) {
      return fair.arranged(fair.parts_of(best), first.start, best) else best
    }
  }

  best
}

// `fair` is this pool in rounds. Each fit takes time, so it's skipped wherever it can't win.
fn Pool.fit_with_trailers(self, fair: Pool, start: Frame, deadline: Frame) -> Reel {
  proved require start <= deadline and are_among(fair.offers, @offers)
  claim (result.start, result.deadline) == (start, deadline) and result.draws_on(@offers)

  once = fair.without_repeats(start, deadline)
  var best = fair.with_repeats(once)

  most = @most_of(deadline - start)
  if once.total == most { return best }
  if best.refill_by is not none and not reel.could_fill(@offers, deadline - start) { return best }

  if best.refill_by is none
      and not fair.is_settled(best, most)
      and fair.with_last_round_searched(start, deadline) is some(searched) {
    fair.consider(searched, edit best)
  }

  // Where the search is exact, any order gets just as far without repeats.
  is_searched = deadline - start <= fillers.longest_search
  if is_searched and fair.is_settled(best, most) { return best }

  // This is the fit if no filler were a trailer. Knowing how far its search gets lets it stop
  // early.
  limit = if is_searched and @turns.is_empty() { max(once.end(), @prepared_by) } else { deadline }
  fair.consider(@with_repeats(@without_repeats(start, deadline, limit)), edit best)

  if best.total < most == deadline - start
      and best.refill_by is none
      and @exact_fit(start, deadline) is some(exact) {
    return exact
  }

  best
}

// It covers the most that any fit could, and no filler misses a round.
fn Pool.is_settled(self, chosen: Reel, most: Frame) -> Bool {
  chosen.total == most and @lead_in(chosen).of_any == 0
}

// Takes the other reel if it leaves less holding picture, or else saves a repeat or keeps closer to
// the rounds. A reel that stops short only because it's so long will be planned again, so only a
// full one is known to be better.
fn Pool.consider(self, take other: Reel, edit best: Reel) {
  claim identical(best, other) or identical(best, old best)

  if other.total < best.total or (best.refill_by is not none and not other.is_full()) { return }

  if other.total > best.total or @flaws_of(other) < @flaws_of(best) { best = other }
}

fn Pool.flaws_of(self, chosen: Reel) -> (Bool, Lead) { (@repeats_in(chosen) > 0, @lead_in(chosen)) }

// No fit covers more of the gap than this. Clips that all last whole seconds can't close an odd
// one.
fn Pool.most_of(self, gap: Frame) -> Frame {
  var step = 0
  for offer in @offers_within(gap) {
    step = if offer.filler.shortest < offer.filler.length {
      1
    } else {
      step.gcd(offer.filler.length)
    }
  }

  if step > 0 { gap - gap % step } else { 0 }
}

// Returns a fit with repeats, if that leaves less holding picture than the one without. They can
// follow that fit, or else the fillers can just take turns from the start of the gap.
fn Pool.with_repeats(self, take once: Reel) -> Reel {
  claim (result.start, result.deadline) == (once.start, once.deadline)
  claim if once.draws_on(@offers) { result.draws_on(@offers) }

  // So it's never worse, and a gap that's closed without a repeat gets none.
  claim result.total > once.total or result.showings == once.showings

  if once.is_full() { return once }

  // This gap lies beyond the far end of a very long one, so it will be planned again too.
  if @refill_by < once.start { return once }

  var turns = Reel(@offers, @pause, once.start, once.deadline)
  turns.top_up()
  is_gain = turns.total > once.total
  if is_gain and turns.refill_by is not none { return turns }

  var extended = once
  extended.top_up()
  if is_gain and turns.total >= extended.total { turns } else { extended }
}

// Returns the best fit that plays each filler at most once. It needn't search beyond `limit`.
fn Pool.without_repeats(self, start: Frame, deadline: Frame, limit: Frame = end_of_time) -> Reel {
  proved require start <= deadline
  claim (result.start, result.deadline) == (start, deadline) and result.draws_on(@offers)

  reach = min(limit, deadline)
  var chosen = Reel(@offers, @pause, start, deadline)
  var untried =
    @offers.filter(offer => not offer.has_aired and some(offer.filler.media) != @opened_with)

  // The fillers that aren't ready when the others run out get what's left, once they are.
  var from = start
  while from < reach {
    invariant (chosen.start, chosen.deadline) == (start, deadline) and chosen.end() <= from
    invariant chosen.draws_on(@offers) and are_among(untried, @offers)
    decreases reach - from

    end = @best_lineup(untried, from, reach).add_to(edit chosen)
    untried.retain(offer => offer.ready > end)
    from = untried.map(offer => offer.ready).min() else break
  }

  chosen
}

// Keeps the filler on air up to `end`, where items follow it.
pub fn Pool.play_until(edit self, playing: Playing, edit timeline: Timeline, end: Frame) {
  proved require timeline.slots.is_empty() and timeline.end <= end
  claim timeline.start == old timeline.start and timeline.end == end
  claim playing.is_all_of(timeline.slots)

  if end > timeline.end { timeline.add(:filler(playing.filler.media), end) }
  @note_played(playing.filler.media, end)
}

// Keeps the filler on air as the first of a gap, for the length that leaves the least holding
// picture. Its end moves only if that's a gain, if it closes the gap without a repeat, or if it
// makes room for a trailer.
pub fn Pool.open_gap(edit self, playing: Playing, edit timeline: Timeline, deadline: Frame) {
  proved require timeline.slots.is_empty() and timeline.end <= deadline
  claim timeline.start == old timeline.start and timeline.end <= deadline
  claim playing.is_all_of(timeline.slots)

  @drop_expired(deadline)
  now = timeline.end
  var end: Frame = playing.wanted_end().clamp(now, deadline)
  if playing.filler.shortest < playing.filler.length {
    end = @best_end(playing, now, end, deadline)
  }

  if end > now { timeline.add(:filler(playing.filler.media), end) }
  @note_opening(playing, now, end)
}

// Returns the planned end of the filler on air, unless another is better.
fn Pool.best_end(
  edit self,
  playing: Playing,
  now: Frame,
  planned: Frame,
  deadline: Frame,
) -> Frame {
  proved require now <= planned <= deadline
  claim now <= result <= deadline

  may_yield = not playing.filler.is_trailer
  pool = @opened_by(playing, now, planned)
  var best = pool.best_fit(planned, deadline)
  if pool.merit_of(best).is_final(may_yield) { return planned }

  // The last plan's fit may be better than a new one, and mustn't be given up for a worse.
  kept = pool.earlier_fit(now, planned, deadline)
  if kept is some(fit) and pool.merit_of(fit) >= pool.merit_of(best) { best = fit }

  // Those that suit the trailers come first, and so win a tie.
  (plain, fair) =
    (@other_ends(playing, now, deadline), @in_rounds().other_ends(playing, now, deadline))
  var best_end = planned, merit = pool.merit_of(best), repeats = pool.repeats_in(best)
  for end in Set.of(if @is_mixed() { fair + plain } else { plain + fair }) {
    if merit.is_final(may_yield) { break }
    if end == planned or not now <= end <= deadline { continue }

    after = @opened_by(playing, now, end)
    fit = after.best_fit(end, deadline)
    (its_merit, its_repeats) = (after.merit_of(fit), after.repeats_in(fit))
    is_needless = kept is not none and its_merit.covered == merit.covered and its_repeats > repeats
    if its_merit > merit and not is_needless {
      (best_end, merit, repeats) = (end, its_merit, its_repeats)
    }
  }

  if kept is not none and best_end != planned { @forget_earlier_fit(best_end) }
  best_end
}

// Returns the ends that are worth trying for the filler on air.
fn Pool.other_ends(self, playing: Playing, now: Frame, deadline: Frame) -> List<Frame> {
  others =
    @offers.filter(offer => not offer.has_aired and offer.filler.media != playing.filler.media)
  [
    @fitting_end(playing, others, now, deadline),
    playing.last_end(),
    @end_for_repeats(playing, now, deadline),
  ]
}

// Returns the pool as it would be if the filler on air stopped at `end`.
fn Pool.opened_by(self, playing: Playing, now: Frame, end: Frame) -> Pool {
  var pool = self
  pool.note_opening(playing, now, end)
  pool
}

// Returns how well the gap is filled, if this reel follows the filler on air.
fn Pool.merit_of(self, chosen: Reel) -> Merit {
  Merit {
    is_exact_without_repeats: chosen.is_full() and @repeats_in(chosen) == 0,
    covered: chosen.start + chosen.total,
    trailers: -@trailers_left_out(chosen),
    plays_until: if chosen.is_full() { 0 } else { chosen.start },
  }
}

fn Pool.note_opening(edit self, playing: Playing, now: Frame, end: Frame) {
  @note_played(playing.filler.media, end)
  if end <= now { return }

  @opened_with = playing.filler.media
  if not @turns.has_aired(playing.filler.media) { @turns.note_aired(playing.filler.media) }
}

// Returns the end that best suits the other fillers, of those that leave time to prepare them.
fn Pool.fitting_end(self, playing: Playing, others: [Offer], now: Frame, deadline: Frame) -> Frame {
  remainder =
    playing.remainder(now, @prepared_by, deadline) else return min(playing.last_end(), deadline)
  first_end = frames_after(now, remainder.shortest)
  followers =
    in_turn(others, first_end).map(offer => Offer { ..offer, ready: max(offer.ready, first_end) })
  order = [Offer { filler: remainder }] + followers
  frames = fillers.choose(order, deadline - now, start: now)

  // A plain filler gives up what time it can to the trailers that have yet to air.
  if not playing.filler.is_trailer {
    if with_room_for_trailers(as_parts(order, frames), now)?.first() is some(first) {
      return frames_after(now, first.frames)
    }
  }

  frames_after(now, frames[0])
}

// Returns the end that it would have if the fillers took turns after it.
fn Pool.end_for_repeats(self, playing: Playing, now: Frame, deadline: Frame) -> Frame {
  remainder = playing.remainder(now, now, deadline) else return min(playing.last_end(), deadline)
  var turns = Reel(@offers, @pause, now, deadline)
  turns.add(Offer { filler: remainder }, now, now + remainder.length)
  turns.top_up()
  turns.showings[0].end
}

// Returns the frame at which the lineup ends.
fn Lineup.add_to(self, edit chosen: Reel) -> Frame {
  proved require fits(self, chosen.end(), chosen.deadline)
  claim (chosen.start, chosen.deadline) == old (chosen.start, chosen.deadline)
  claim result >= max(@start, chosen.end())
  claim every media: MediaId {
    if chosen.names(media) { (old chosen).names(media) or reel.is_offered(@offers, media) }
  }

  var end = @start
  for i, frames in @frames {
    invariant max(@start, chosen.end()) <= end and end + @frames[i..].sum() <= chosen.deadline

    if frames == 0 { continue }

    chosen.add(@offers[i], end, end + frames)
    end += frames
  }

  end
}

fn Pool.note_played(edit self, media: MediaId, end: Frame) {
  reel.note_played(edit @offers, media, frames_after(end, @pause))
}

fn Pool.best_lineup(self, offers: [Offer], start: Frame, deadline: Frame) -> Lineup {
  proved require start <= deadline
  claim fits(result, start, deadline) and are_among(result.offers, offers)

  // From this frame on, the choice is free.
  free = min(max(start, @prepared_by), deadline)
  var best = line_up(offers, free, deadline)

  // A gap can open sooner with a filler that's prepared already. That's as soon as it's ready, or
  // for a short one, just in time to last until the others are.
  var openings = Set<Frame>()
  for offer in offers.filter(offer => offer.ready < free and start < free) {
    soonest = max(start, offer.ready)
    openings.extend([soonest, max(soonest, free - offer.filler.length)])
  }

  for from in openings {
    if not start <= from < free { continue }

    lineup = line_up(offers, from, deadline)
    if is_better(lineup, best) { best = lineup }
  }

  best
}

fn line_up(offers: [Offer], start: Frame, deadline: Frame) -> Lineup {
  proved require start <= deadline
  claim fits(result, start, deadline) and result.start == start and are_among(result.offers, offers)

  order = in_turn(offers, start)
  frames = fillers.choose(order, deadline - start, start)
  Lineup { start, offers: order, total: frames.sum(), frames }
}

// Returns the fillers in the order that they could go on air from `start`. Those that are ready by
// then keep their order.
fn in_turn(offers: [Offer], start: Frame) -> List<Offer> {
  var order = copy offers
  order.sort_by_int(offer => max(offer.ready, start))
  order
}

// The one with less holding picture is better, or else the one that begins sooner.
fn is_better(a: Lineup, b: Lineup) -> Bool { (a.total, b.start) > (b.total, a.start) }

pub spec fn Playing.is_all_of(self, slots: [Slot]) -> Bool {
  slots.size == 0 or (slots.size == 1 and slots[0].source == :filler(@filler.media))
}

spec fn fits(lineup: Lineup, start: Int, deadline: Int) -> Bool {
  fillers.is_playable(lineup.offers, lineup.frames)
    and start <= lineup.start
    and lineup.start + lineup.frames.sum() <= deadline
}

spec fn are_among(offers: [Offer], others: [Offer]) -> Bool {
  every media: MediaId {
    if reel.is_offered(offers, media) { reel.is_offered(others, media) }
  }
}

pub spec fn adds_nothing_expired(
  before: [Slot],
  after: [Slot],
  expiries: Map<MediaId, Frame>,
) -> Bool {
  every i, slot in after {
    if slot.source is :filler(media) {
      (i < before.size and before[i] == slot) or slot.end <= expiry(expiries, media)
    }
  }
}

spec fn adds_no_item(before: [Slot], after: [Slot]) -> Bool {
  keeps(before, after) and every i, slot in after {
    if slot.source is :item(_) { i < before.size and before[i] == slot }
  }
}
