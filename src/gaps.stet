// Fills the gaps of one plan, in their order. Each takes three steps, which are in gaps/:
// 1. If the filler on air opens it, `opening` chooses that filler's end.
// 2. `fitting` tries several fits for what's left, and returns the best.
// 3. `keeping` uses the last plan's fit instead, if the gap is unchanged and the new one is worse.
//
// All three ask `ranking` which of two fits is the better.

must only panic explicitly

import ./gaps/fitting
import ./gaps/gap { Gap }
import ./gaps/keeping { Fit, LastPlan }
import ./gaps/opening { Playing }
import ./gaps/pool { Pool }
import ./rotation { Turns }
import ./timeline { Frame, MediaId, Slot, Timeline, end_of_time, keeps }

// What a plan carries from one gap to the next.
pub type Filling {
  pool: Pool,

  // The frame by which each trailer has to be over.
  pub readonly expiries: Map<MediaId, Frame>,

  // The fillers that have aired in the gap that's open now. Only the first gap can be that one.
  turns: Turns,
  last_plan: LastPlan,

  // What has been chosen for the gaps so far.
  pub readonly fits: List<Frozen<Fit>> = [],

  // If a gap was too long to fill to its end, it has to be planned again by this frame.
  pub readonly refill_by: Frame = end_of_time,
}

pub fn Filling.new(
  take pool: Pool,
  take expiries: Map<MediaId, Frame> = Map(),
  take turns: Turns = Turns(),
  take last_plan: LastPlan = LastPlan(0, []),
) -> Filling {
  Filling { pool, expiries, turns, last_plan }
}

// Fills the timeline up to the deadline, and uses the holding picture for what's left over.
pub fn Filling.fill(edit self, edit timeline: Timeline, deadline: Frame) {
  proved require timeline.end <= deadline
  claim timeline.start == old timeline.start and timeline.end == deadline
  claim adds_no_item(old timeline.slots, timeline.slots)
  claim identical(@expiries, old @expiries)
    and adds_nothing_expired(old timeline.slots, timeline.slots, @expiries)

  // The gap that's open now ends with an item, or if it has no frames left.
  is_empty = timeline.end == deadline
  if not @turns.is_empty() and (is_empty or timeline.slots.any(slot => slot.source is :item(_))) {
    @turns = Turns()
  }

  if not is_empty { @close(@next_gap(timeline.end, deadline), edit timeline) }
}

// Fills a gap that the filler on air opens. That one plays for the length that suits the gap best.
pub fn Filling.fill_after(edit self, playing: Playing, edit timeline: Timeline, deadline: Frame) {
  proved require timeline.slots.is_empty() and timeline.end <= deadline
  claim timeline.start == old timeline.start and timeline.end == deadline
  claim identical(@expiries, old @expiries)
  claim is_opened_by(playing, timeline.slots, @expiries)

  whole = @next_gap(timeline.end, deadline)
  end = opening.best_end(whole, playing, edit @last_plan)
  @play_until(playing, edit timeline, end)
  if end < deadline {
    @close(whole.after(playing.filler.media, end), edit timeline)
  }
}

// Keeps the filler on air up to `end`.
pub fn Filling.play_until(edit self, playing: Playing, edit timeline: Timeline, end: Frame) {
  proved require timeline.slots.is_empty() and timeline.end <= end
  claim timeline.start == old timeline.start and timeline.end == end
  claim playing.is_all_of(timeline.slots)

  if end > timeline.end { timeline.add(:filler(playing.filler.media), end) }
  @pool.note_played(playing.filler.media, end)
}

fn Filling.next_gap(edit self, start: Frame, deadline: Frame) -> Gap {
  proved require start <= deadline
  claim (result.start, result.deadline) == (start, deadline)
    and has_nothing_stale(result, @expiries)

  // A trailer that's stale in this gap is of no more use in the later ones.
  @pool.offers.retain(offer => deadline <= expiry(@expiries, offer.filler.media))
  turns = replace(edit @turns, Turns())
  Gap { start, deadline, pool: @pool, turns, is_provisional: @refill_by < start }
}

fn Filling.close(edit self, gap: Gap, edit timeline: Timeline) {
  proved require timeline.end == gap.start and has_nothing_stale(gap, @expiries)
  claim timeline.start == old timeline.start and timeline.end == gap.deadline
  claim adds_no_item(old timeline.slots, timeline.slots)
  claim identical(@expiries, old @expiries)
    and adds_nothing_expired(old timeline.slots, timeline.slots, @expiries)

  (chosen, fit) = @last_plan.settle(gap, fitting.best_fit(gap))

  for showing in chosen.showings {
    timeline.hold_until(showing.start)
    timeline.add(:filler(showing.filler.media), showing.end)
    @pool.note_played(showing.filler.media, showing.end)
  }

  timeline.hold_until(gap.deadline)
  @fits.push(Frozen.of(fit))
  if chosen.refill_by is some(frame) { @refill_by = min(@refill_by, frame) }
}

// A plain filler never expires.
pub fn expiry(expiries: Map<MediaId, Frame>, media: MediaId) -> Frame {
  expiries.get(media) else end_of_time
}

// The slots have no item, and no filler past its expiry but the one that's on air.
pub spec fn is_opened_by(playing: Playing, slots: [Slot], expiries: Map<MediaId, Frame>) -> Bool {
  every i, slot in slots {
    slot.source is not :item(_)
      and if slot.source is :filler(media) {
        (i == 0 and media == playing.filler.media) or slot.end <= expiry(expiries, media)
      }
  }
}

spec fn has_nothing_stale(gap: Gap, expiries: Map<MediaId, Frame>) -> Bool {
  every media: MediaId {
    if gap.pool.has(media) { gap.deadline <= expiry(expiries, media) }
  }
}

pub spec fn adds_nothing_expired(
  before: [Slot],
  after: [Slot],
  expiries: Map<MediaId, Frame>,
) -> Bool {
  every i, slot in after {
    if slot.source is :filler(media) {
      (i < before.size and before[i] == slot) or slot.end <= expiry(expiries, media)
    }
  }
}

spec fn adds_no_item(before: [Slot], after: [Slot]) -> Bool {
  keeps(before, after) and every i, slot in after {
    if slot.source is :item(_) { i < before.size and before[i] == slot }
  }
}
