// Chooses an end for the filler on air, when it opens a gap.

part of gap

// The filler that has been on air from `since`, and the frame at which the last plan left it.
pub data Playing { filler: Filler, since: Frame, planned_end: Frame }

// A cut that an earlier plan made doesn't bind a later one, so this is never before its shortest.
pub fn Playing.wanted_end(self) -> Frame { max(@planned_end, @first_end()) }

fn Playing.first_end(self) -> Frame { frames_after(@since, @filler.shortest) }

pub fn Playing.last_end(self) -> Frame { frames_after(@since, @filler.length) }

// Returns what's left of it as a filler of its own, if it has a choice of ends between these
// frames.
fn Playing.remainder(self, now: Frame, earliest: Frame, deadline: Frame) -> Filler? {
  first_end = max(max(@first_end(), earliest), now + 1)
  last_end = min(@last_end(), deadline)
  if first_end >= last_end { return none }
  Filler { ..@filler, length: last_end - now, shortest: first_end - now }
}

// Returns the planned end of the filler on air, unless another is better. The gap is from now.
pub fn Gap.best_end(self, playing: Playing, edit last_plan: LastPlan) -> Frame {
  claim @start <= result <= @deadline

  planned: Frame = playing.wanted_end().clamp(@start, @deadline)
  if playing.filler.shortest == playing.filler.length { return planned }

  left = @after(playing.filler.media, planned)
  var best = Outcome.of(left, left.best_fit(planned, @deadline))
  if playing.is_content_with(best) { return planned }

  // The last plan's fit may be better than a new one, and mustn't be given up for a worse.
  kept = last_plan.fit_for(left).map(fit => Outcome.of(left, fit))
  if kept is some(outcome) and not best.beats(outcome) { best = outcome }

  for end in @other_ends(playing) {
    invariant @start <= best.end <= @deadline

    if playing.is_content_with(best) { break }
    if end == planned or not @start <= end <= @deadline { continue }

    after = @after(playing.filler.media, end)
    outcome = Outcome.of(after, after.best_fit(end, @deadline))
    if outcome.beats(best) and (kept is none or not outcome.wastes_more_than(best)) {
      best = outcome
    }
  }

  if kept is not none and best.end != planned { last_plan.forget_fit(best.end) }
  best.end
}

// No other end would be better. Only a plain filler gives up time to trailers.
fn Playing.is_content_with(self, outcome: Outcome) -> Bool {
  outcome.is_exact_without_repeats() and (outcome.trailers_left_out == 0 or @filler.is_trailer)
}

// Returns the ends that are worth trying. Those that suit the trailers come first, and so win a
// tie.
fn Gap.other_ends(self, playing: Playing) -> Set<Frame> {
  plain = @ends_for(playing, @start, @deadline)
  fair = @in_rounds().ends_for(playing, @start, @deadline)
  Set.of(if @is_mixed() { fair + plain } else { plain + fair })
}

fn Gap.ends_for(self, playing: Playing, now: Frame, deadline: Frame) -> List<Frame> {
  others =
    @pool.offers.filter(offer => not offer.has_aired and offer.filler.media != playing.filler.media)
  [
    @fitting_end(playing, others, now, deadline),
    playing.last_end(),
    @end_for_repeats(playing, now, deadline),
  ]
}

// Returns the end that best suits the other fillers, of those that leave time to prepare them.
fn Gap.fitting_end(self, playing: Playing, others: [Offer], now: Frame, deadline: Frame) -> Frame {
  remainder = playing.remainder(now, @pool.prepared_by, deadline)
    else return min(playing.last_end(), deadline)
  first_end = frames_after(now, remainder.shortest)
  followers =
    in_turn(others, first_end).map(offer => Offer { ..offer, ready: max(offer.ready, first_end) })
  order = [Offer { filler: remainder }] + followers
  frames = fillers.choose(order, deadline - now, start: now)

  // A plain filler gives up what time it can to the trailers that have yet to air.
  if not playing.filler.is_trailer {
    if with_room_for_trailers(as_parts(order, frames), now)?.first() is some(first) {
      return frames_after(now, first.frames)
    }
  }

  frames_after(now, frames[0])
}

// Returns the end that it would have if the fillers took turns after it.
fn Gap.end_for_repeats(self, playing: Playing, now: Frame, deadline: Frame) -> Frame {
  remainder = playing.remainder(now, now, deadline) else return min(playing.last_end(), deadline)
  var turns = Reel(@pool.offers, @pool.pause, now, deadline)
  turns.add(Offer { filler: remainder }, now, now + remainder.length)
  turns.top_up()
  turns.showings[0].end
}

pub spec fn Playing.is_all_of(self, slots: [Slot]) -> Bool {
  slots.size == 0 or (slots.size == 1 and slots[0].source == :filler(@filler.media))
}
