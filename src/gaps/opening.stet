// Chooses an end for the filler on air, when it opens a gap.

must only panic explicitly

import ./favoring { as_parts, with_room_for_trailers }
import ./fillers { Filler, Offer }
import ./fitting { best_fit }
import ./gap { Gap }
import ./keeping { LastPlan }
import ./queue { Queue }
import ./ranking { Outcome }
import ./search
import ../timeline { Frame, Slot, frames_after }

// The filler that has been on air from `since`, and the frame at which the last plan left it.
pub data Playing { filler: Filler, since: Frame, planned_end: Frame }

// A cut that an earlier plan made doesn't bind a later one, so this is never before its shortest.
pub fn Playing.wanted_end(self) -> Frame { max(@planned_end, @first_end()) }

fn Playing.first_end(self) -> Frame { frames_after(@since, @filler.shortest) }

pub fn Playing.last_end(self) -> Frame { frames_after(@since, @filler.length) }

// Returns what's left of it as a filler of its own, if it has a choice of ends between these
// frames.
fn Playing.remainder(self, now: Frame, earliest: Frame, deadline: Frame) -> Filler? {
  first_end = max(max(@first_end(), earliest), now + 1)
  last_end = min(@last_end(), deadline)
  if first_end >= last_end { return none }
  Filler { ..@filler, length: last_end - now, shortest: first_end - now }
}

// Returns the planned end of the filler on air, unless another is better. The gap is from now.
pub fn best_end(gap: Gap, playing: Playing, edit last_plan: LastPlan) -> Frame {
  claim gap.start <= result <= gap.deadline

  planned: Frame = playing.wanted_end().clamp(gap.start, gap.deadline)
  if playing.filler.shortest == playing.filler.length { return planned }

  left = gap.after(playing.filler.media, planned)
  var best = Outcome.of(left, best_fit(left))
  if playing.is_content_with(best) { return planned }

  // The last plan's fit may be better than a new one, and mustn't be given up for a worse.
  kept = last_plan.fit_for(left).map(fit => Outcome.of(left, fit))
  if kept is some(outcome) and not best.beats(outcome) { best = outcome }

  for end in other_ends(gap, playing) {
    if playing.is_content_with(best) { break }
    if end == planned or not gap.start <= end <= gap.deadline { continue }

    after = gap.after(playing.filler.media, end)
    outcome = Outcome.of(after, best_fit(after))
    if outcome.beats(best) and (kept is none or not outcome.wastes_more_than(best)) {
      best = outcome
    }
  }

  if kept is not none and best.end != planned { last_plan.forget_fit(best.end) }
  best.end
}

// No other end would be better. Only a plain filler gives up time to trailers.
fn Playing.is_content_with(self, outcome: Outcome) -> Bool {
  outcome.is_exact_without_repeats() and (outcome.trailers_left_out == 0 or @filler.is_trailer)
}

// Returns the ends that are worth trying. Those that suit the trailers come first, and so win a
// tie.
fn other_ends(gap: Gap, playing: Playing) -> Set<Frame> {
  by_age = ends_for(gap, gap.queue(:by_age), playing)
  in_rounds = ends_for(gap, gap.queue(:trailers_first), playing)
  Set.of(if gap.is_mixed() { in_rounds + by_age } else { by_age + in_rounds })
}

fn ends_for(gap: Gap, queue: Queue, playing: Playing) -> List<Frame> {
  [fitting_end(gap, queue, playing), playing.last_end(), end_for_repeats(gap, queue, playing)]
}

// Returns the end that best suits the other fillers, of those that leave time to prepare them.
fn fitting_end(gap: Gap, queue: Queue, playing: Playing) -> Frame {
  now = gap.start
  remainder = playing.remainder(now, gap.pool.prepared_by, gap.deadline)
    else return min(playing.last_end(), gap.deadline)
  first_end = frames_after(now, remainder.shortest)
  others = search.unaired(gap, queue).filter(offer => offer.filler.media != playing.filler.media)
  followers = search.in_turn(others, first_end)
    .map(offer => Offer { ..offer, ready: max(offer.ready, first_end) })
  order = [Offer { filler: remainder }] + followers
  frames = fillers.choose(order, gap.length(), start: now)

  // A plain filler gives up what time it can to the trailers that have yet to air.
  if queue.sequence is :trailers_first
      and not playing.filler.is_trailer
      and with_room_for_trailers(as_parts(order, frames), now)?.first() is some(first) {
    return frames_after(now, first.frames)
  }

  frames_after(now, frames[0])
}

// Returns the end that it would have if the fillers took turns after it.
fn end_for_repeats(gap: Gap, queue: Queue, playing: Playing) -> Frame {
  now = gap.start
  remainder =
    playing.remainder(now, now, gap.deadline) else return min(playing.last_end(), gap.deadline)
  var turns = gap.empty_reel(queue)
  turns.add(Offer { filler: remainder }, now, now + remainder.length)
  turns.top_up()
  turns.showings[0].end
}

pub spec fn Playing.is_all_of(self, slots: [Slot]) -> Bool {
  slots.size == 0 or (slots.size == 1 and slots[0].source == :filler(@filler.media))
}
