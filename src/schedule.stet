// The running order, what's on air, and the plan that follows from them.

must only panic explicitly

// Its jobs.
part schedule/reports, schedule/clock, schedule/replanning, schedule/cueing, schedule/losses

// Late programs, trailers, optional items that come back, and takes.
part schedule/joining, schedule/promoting, schedule/returning, schedule/taking

// What's claimed of it, and why that holds.
part schedule/promises, schedule/lemmas

import ./cues { Cues, Switch }
import ./edits { Change, Terms }
import ./faults { Faults }
import ./gaps
import ./gaps/fillers { Filler, Offer }
import ./gaps/keeping { Fit }
import ./gaps/opening { Playing }
import ./gaps/pool { Pool }
import ./items { Ending, Entry }
import ./order { Order }
import ./planner { Request, Situation }
import ./refusal { Refusal }
import ./rotation { Listing, Rotation, Turns }
import ./rules { Readiness }
import ./sharing
import ./staleness { Staleness }
import ./timeline {
  Frame, ItemId, Length, MediaId, Slot, Source, Timeline, end_of_time, frames_after,
}

pub data Timing { preroll: Frame, notice: Frame, horizon: Frame }

// The source of the last frame that aired, with an item's entry or a filler's listing. Even if the
// plan leaves it now, a report can keep it on air until the current frame has gone out.
data Airing { source: Source, since: Frame, entry: Entry? = none, listing: Listing? = none }

// An edit to anything but the clock leaves the plan out of date, until `replan` is called.
pub type Schedule {
  pub readonly timing: Timing,

  // The order that the plan follows. It differs from `booked()` only while a take is pending.
  pub readonly order: Order,
  pending_take: Take? = none,
  pub readonly plan: Timeline,
  rotation: Rotation,
  pub readonly faults: Faults = Faults(),
  airing: Airing? = none,

  // The frame at which the plan leaves what's on air, or would but for a pending take.
  planned_end: Frame = 0,

  // The optional items that were dropped when an item last missed its turn.
  dropped: List<Entry> = [],

  // What the plan chose for each gap. The next plan keeps that where the gap is unchanged and its
  // own fit would be worse.
  fits: List<Frozen<Fit>> = [],

  // The fillers that have aired since the last item or fixed start.
  turns: Turns = Turns(),

  // The fillers that have just left the air, and the frame from which each may be played again.
  pause_ends: Map<MediaId, Frame> = Map(),

  // The frame by which each filler that's a trailer has to be over.
  expiries: Map<MediaId, Frame> = Map(),

  // The plan doesn't fill a very long gap to its end, and has to be reworked by this frame.
  refill_by: Frame = end_of_time,

  // The late programs, waiting or on air, and the frame at which viewers can join each.
  joins: Map<ItemId, Frame> = Map(),

  // If viewers got the holding picture in the last frame, this is when it came up.
  holding_since: Frame? = none,

  // When each source could be ready, as things stood when the plan was made.
  readiness: ProofOnly<Readiness> = proof_only(Readiness { cues: Cues(), prepared_by: 0 }),
}
  claim @plan.slots.size > 0 and @plan.end == end_of_time
  claim order.starts_from(@order.upcoming, @plan.start)
  claim if @airing is some(airing) {
    airing.since <= @plan.start and if airing.source is :item(id) { @order.past.has(id) }
  }

  claim if @pending_take is some(pending) {
    order.starts_from(pending.booked.upcoming, @plan.start)
      and if @airing?.source is some(:item(id)) { pending.booked.past.has(id) }
  }

  // So a take that lapses leaves no rest.
  claim if @pending_take is some(pending) and pending.rest is some(id) {
    pending.booked.past.has(id) or any entry in pending.booked.upcoming {
      entry.id == id and entry.is_rest and entry.length == 0
    }
  }

  claim if @airing is some(airing) {
    if airing.entry is some(entry) {
      airing.source == :item(entry.id) and items.is_checked(entry)
    } else {
      airing.source is not :item(_)
    }
  }

pub fn Schedule.new(timing: Timing, now: Frame, started: [ItemId]) -> Schedule {
  proved require now < end_of_time

  var plan = Timeline(now)
  plan.hold_until(end_of_time)
  Schedule { timing, order: Order(started), plan, rotation: Rotation.empty() }
}

// The first frame that hasn't aired.
pub fn Schedule.now(self) -> Frame { @plan.start }

// The frame by which a source is ready, if it's asked for now.
pub fn Schedule.prepared_by(self) -> Frame { frames_after(@now(), @timing.preroll) }

fn Schedule.horizon(self) -> Frame { frames_after(@now(), @timing.horizon) }

// Two airings of a filler are kept the notice apart, so that the daemon is never asked to prepare
// both at once.
fn Schedule.filler_pause(self) -> Frame { @timing.notice }

// The first frame at which the filler isn't pausing, if it airs no more until then.
fn Schedule.pause_end(self, media: MediaId) -> Frame {
  if @is_airing(:filler(media)) { return frames_after(@now(), @filler_pause()) }
  @pause_ends.get(media) else 0
}

fn Schedule.is_airing(self, source: Source) -> Bool {
  @airing is some(airing) and airing.source == source
}

// Whether what's on air is stale, if it's a trailer for this program.
fn Schedule.is_stale_on_air(self, promotes: ItemId?) -> Bool {
  promotes is some(program) and Staleness(@order, @now()).is_stale(program)
}

// The frame at which the plan leaves what's on air.
fn Schedule.airing_until(self) -> Frame {
  if @is_airing(@plan.slots[0].source) { @plan.slots[0].end } else { @now() }
}
