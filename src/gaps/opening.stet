// Chooses an end for the filler on air, when it opens a gap.

part of gap

// The filler that has been on air from `since`, and the frame at which the last plan left it.
pub data Playing { filler: Filler, since: Frame, planned_end: Frame }

// A cut that an earlier plan made doesn't bind a later one, so this is never before its shortest.
pub fn Playing.wanted_end(self) -> Frame { max(@planned_end, @first_end()) }

fn Playing.first_end(self) -> Frame { frames_after(@since, @filler.shortest) }

pub fn Playing.last_end(self) -> Frame { frames_after(@since, @filler.length) }

// Returns what's left of it as a filler of its own, if it has a choice of ends between these
// frames.
fn Playing.remainder(self, now: Frame, earliest: Frame, deadline: Frame) -> Filler? {
  first_end = max(max(@first_end(), earliest), now + 1)
  last_end = min(@last_end(), deadline)
  if first_end >= last_end { return none }
  Filler { ..@filler, length: last_end - now, shortest: first_end - now }
}

// Returns the planned end of the filler on air, unless another is better.
pub fn Gap.best_end(self, playing: Playing, edit last_plan: LastPlan) -> Frame {
  claim @start <= result <= @deadline

  (now, deadline) = (@start, @deadline)
  planned: Frame = playing.wanted_end().clamp(now, deadline)
  if playing.filler.shortest == playing.filler.length { return planned }

  may_yield = not playing.filler.is_trailer
  left = @after(playing.filler.media, planned)
  var best = left.best_fit(planned, deadline)
  if left.merit_of(best).is_final(may_yield) { return planned }

  // The last plan's fit may be better than a new one, and mustn't be given up for a worse.
  kept = last_plan.fit_for(left)
  if kept is some(fit) and left.merit_of(fit) >= left.merit_of(best) { best = fit }

  // Those that suit the trailers come first, and so win a tie.
  (plain, fair) =
    (@other_ends(playing, now, deadline), @in_rounds().other_ends(playing, now, deadline))
  var best_end = planned, merit = left.merit_of(best), repeats = left.repeats_in(best)
  for end in Set.of(if @is_mixed() { fair + plain } else { plain + fair }) {
    if merit.is_final(may_yield) { break }
    if end == planned or not now <= end <= deadline { continue }

    after = @after(playing.filler.media, end)
    fit = after.best_fit(end, deadline)
    (its_merit, its_repeats) = (after.merit_of(fit), after.repeats_in(fit))
    is_needless = kept is not none and its_merit.covered == merit.covered and its_repeats > repeats
    if its_merit > merit and not is_needless {
      (best_end, merit, repeats) = (end, its_merit, its_repeats)
    }
  }

  if kept is not none and best_end != planned { last_plan.forget_fit(best_end) }
  best_end
}

// Returns the ends that are worth trying for the filler on air.
fn Gap.other_ends(self, playing: Playing, now: Frame, deadline: Frame) -> List<Frame> {
  others =
    @pool.offers.filter(offer => not offer.has_aired and offer.filler.media != playing.filler.media)
  [
    @fitting_end(playing, others, now, deadline),
    playing.last_end(),
    @end_for_repeats(playing, now, deadline),
  ]
}

// Returns the end that best suits the other fillers, of those that leave time to prepare them.
fn Gap.fitting_end(self, playing: Playing, others: [Offer], now: Frame, deadline: Frame) -> Frame {
  remainder = playing.remainder(now, @pool.prepared_by, deadline)
    else return min(playing.last_end(), deadline)
  first_end = frames_after(now, remainder.shortest)
  followers =
    in_turn(others, first_end).map(offer => Offer { ..offer, ready: max(offer.ready, first_end) })
  order = [Offer { filler: remainder }] + followers
  frames = fillers.choose(order, deadline - now, start: now)

  // A plain filler gives up what time it can to the trailers that have yet to air.
  if not playing.filler.is_trailer {
    if with_room_for_trailers(as_parts(order, frames), now)?.first() is some(first) {
      return frames_after(now, first.frames)
    }
  }

  frames_after(now, frames[0])
}

// Returns the end that it would have if the fillers took turns after it.
fn Gap.end_for_repeats(self, playing: Playing, now: Frame, deadline: Frame) -> Frame {
  remainder = playing.remainder(now, now, deadline) else return min(playing.last_end(), deadline)
  var turns = Reel(@pool.offers, @pool.pause, now, deadline)
  turns.add(Offer { filler: remainder }, now, now + remainder.length)
  turns.top_up()
  turns.showings[0].end
}

// How well a gap is filled. The greater is the better.
data Merit {
  is_exact_without_repeats: Bool,
  covered: Int,

  // The trailers that are left out, as a negative number.
  trailers: Int,

  // If there's to be a holding picture either way, the filler on air doesn't stop short for it.
  plays_until: Frame,
}

Merit is Ordered

// No other end for the filler on air would be better, given whether it may yield to a trailer.
fn Merit.is_final(self, may_yield: Bool) -> Bool {
  @is_exact_without_repeats and (@trailers == 0 or not may_yield)
}

// Returns how well the gap is filled, if this reel follows the filler on air.
fn Gap.merit_of(self, chosen: Reel) -> Merit {
  Merit {
    is_exact_without_repeats: chosen.is_full() and @repeats_in(chosen) == 0,
    covered: chosen.start + chosen.total,
    trailers: -@trailers_left_out(chosen),
    plays_until: if chosen.is_full() { 0 } else { chosen.start },
  }
}

pub spec fn Playing.is_all_of(self, slots: [Slot]) -> Bool {
  slots.size == 0 or (slots.size == 1 and slots[0].source == :filler(@filler.media))
}
