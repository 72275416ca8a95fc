// The rules that the plan has to keep, and why the passing of time doesn't break them.

import ./cues { Cues }
import ./faults { Faults }
import ./items { Entry }
import ./order { Order }
import ./timeline { Frame, ItemId, MediaId, Slot, Source, end_of_time }

// Every program with a fixed start goes on air at that very frame, unless it has ended or its media
// hasn't worked for the whole preroll.
pub spec fn meets_fixed_starts(slots: [Slot], order: Order, faults: Faults) -> Bool {
  every entry in order.upcoming {
    if entry.fixed_start is some(start) and not entry.is_over_by(start) and faults.spares(entry) {
      any slot in slots { slot.start == start and slot.source == :item(entry.id) }
    }
  }
}

// Every item in the plan has either begun, or is in the order and isn't a trailer for a program
// that has started or comes before it, in the order or in the plan.
pub spec fn airs_no_stale_trailer(slots: [Slot], order: Order) -> Bool {
  every b, slot in slots {
    if slot.source is :item(id) and not order.past.has(id) {
      any j in 0..order.upcoming.size { may_air(slots, b, order, j) }
    }
  }
}

// The order's jth item is the one in the bth slot, and isn't stale there.
spec fn may_air(slots: [Slot], b: Int, order: Order, j: Int) -> Bool {
  0 <= b < slots.size
    and 0 <= j < order.upcoming.size
    and slots[b].source == :item(order.upcoming[j].id)
    and if order.upcoming[j].promotes is some(program) {
      is_still_to_come(order, program)
        and (every i in 0..j + 1 { order.upcoming[i].id != program })
        and every a in 0..b { slots[a].source != :item(program) }
    }
}

// Each filler that's a trailer is for a program that's still to come, and is over by a fixed start
// that's no later in the order than that program. One that's on air is over by the next fixed
// start.
pub spec fn airs_no_stale_filler(
  slots: [Slot],
  order: Order,
  promotes: Map<MediaId, ItemId>,
  on_air: Source?,
) -> Bool {
  every a, slot in slots {
    if slot.source is :filler(media) and promotes.get(media) is some(program) {
      is_still_to_come(order, program)
        and ((a == 0 and on_air == some(slot.source) and has_no_start_before(order, slot.end))
          or waits_until(order, program, slot.end))
    }
  }
}

spec fn has_no_start_before(kept: Order, frame: Int) -> Bool {
  order.starts_from(kept.upcoming, frame)
}

// The program isn't in the order, or is held back by a fixed start that's no sooner than `frame`.
pub spec fn waits_until(order: Order, program: ItemId, frame: Int) -> Bool {
  every k, entry in order.upcoming {
    if entry.id == program { order.follows_start(k, frame) }
  }
}

// The program hasn't had its turn, hasn't been reported to have ended before it, and isn't a rest.
pub spec fn is_still_to_come(order: Order, program: ItemId) -> Bool {
  not order.past.has(program) and every entry in order.upcoming {
    entry.id != program or (entry.length > 0 and not entry.is_rest)
  }
}

// No waiting item is planned while its media has failed.
pub spec fn plans_no_failed_item(slots: [Slot], order: Order, faults: Faults) -> Bool {
  every entry in order.upcoming {
    every slot in slots {
      slot.source != :item(entry.id) or not faults.has_failed(entry.media)
    }
  }
}

// No waiting rest is planned if it has nothing to resume, or for any frame from its reported end
// on.
pub spec fn plans_nothing_past_its_end(slots: [Slot], order: Order) -> Bool {
  every entry in order.upcoming {
    every slot in slots {
      if slot.source == :item(entry.id) and entry.is_rest {
        entry.length > 0 and if entry.ending is :reported(end) { slot.end <= end }
      }
    }
  }
}

// What the daemon had prepared when a plan was made, and when any other source would be ready.
pub spec data Readiness { cues: Cues, prepared_by: Frame }

pub spec fn Readiness.of(self, source: Source) -> Frame { @cues.ready(source, @prepared_by) }

// Wherever a waiting optional item is planned, the waiting programs in its block are planned whole.
pub spec fn puts_programs_first(
  slots: [Slot],
  order: Order,
  faults: Faults,
  readiness: Readiness,
  now: Int,
) -> Bool {
  every j in 0..order.upcoming.size {
    if is_planned_optional(slots, order.upcoming[j]) {
      has_whole_block(slots, order, faults, readiness, now, j)
    }
  }
}

pub spec fn is_planned_optional(slots: [Slot], entry: Entry) -> Bool {
  not entry.is_program and any slot in slots { slot.source == :item(entry.id) }
}

// Each program that can air is planned whole, unless a fixed start comes between it and the jth
// item, or it's late and has been skipped. The item on air counts as number -1.
pub spec fn has_whole_block(
  slots: [Slot],
  order: Order,
  faults: Faults,
  readiness: Readiness,
  now: Int,
  j: Int,
) -> Bool {
  every k, entry in order.upcoming {
    not entry.is_program
      or faults.has_failed(entry.media)
      or (faults.is_late(entry) and every slot in slots { slot.source != :item(entry.id) })
      or are_apart(order, j, k)
      or timeline.gives(slots, :item(entry.id), entry.length)
      // A rest with a reported end plays up to that. It's left out only if that end has come by the
      // time that it's ready, or by its turn.
      or (entry.until() < end_of_time
        and timeline.never_cuts(slots, :item(entry.id), entry.until())
        and (timeline.plays(slots, :item(entry.id))
          or entry.until() <= max(now, readiness.of(:item(entry.id)))
          or has_no_turn_before(slots, order, k, entry.until())))
  }
}

// The kth item is held back until this frame by a fixed start, by what's on air or by an earlier
// item.
pub spec fn has_no_turn_before(slots: [Slot], order: Order, k: Int, frame: Int) -> Bool {
  order.follows_start(k, frame) or any b, slot in slots {
    frame <= slot.end and match slot.source {
      :holding => false
      :filler(_) => b == 0
      :item(id) => order.past.has(id)
        or any i in 0..order.upcoming.size { i < k and order.upcoming[i].id == id }
    }
  }
}

pub spec fn are_apart(order: Order, j: Int, k: Int) -> Bool {
  any i in 0..order.upcoming.size {
    (j < i <= k or k < i <= j) and order.upcoming[i].fixed_start is not none
  }
}

// Each item in the plan is on air or still waiting, so none is recorded as past before it airs.
pub spec fn plans_no_past_item(slots: [Slot], order: Order, on_air: Source?) -> Bool {
  every b, slot in slots {
    if slot.source is :item(id) {
      (b == 0 and on_air == some(slot.source))
        or any j in 0..order.upcoming.size { order.upcoming[j].id == id }
    }
  }
}

// A waiting item is planned at most once, after the items before it, and between the same fixed
// starts as in the order. If it has a fixed start itself, it's planned for no other frame.
pub spec fn keeps_order(slots: [Slot], order: Order) -> Bool {
  every b in 0..slots.size {
    every j in 0..order.upcoming.size {
      if slots[b].source == :item(order.upcoming[j].id) {
        (every i in 0..order.upcoming.size {
          if order.upcoming[i].fixed_start is some(start) {
            if i < j {
              start <= slots[b].start
            } else if i == j {
              start == slots[b].start
            } else {
              slots[b].end <= start
            }
          }
        })
          and every a in 0..b {
            every i in j..order.upcoming.size { slots[a].source != :item(order.upcoming[i].id) }
          }
      }
    }
  }
}

// A filler that has yet to start comes after all that's planned before a fixed start.
pub spec fn fills_last(slots: [Slot], order: Order, on_air: Source?) -> Bool {
  every a, slot in slots {
    if slot.source is :filler(_) and (a > 0 or on_air != some(slot.source)) {
      any i in 0..order.upcoming.size {
        order.upcoming[i].fixed_start is some(start) and timeline.leads_up_to(slots, a, start)
      }
    }
  }
}

// The first slot airs up to `frame`, and that's the turn of the order's ith item. Either the slot
// is its own, or the plan has dropped it, and a filler, a later item or a fixed start has now come.
pub spec fn has_had_turn(order: Order, i: Int, slots: [Slot], frame: Int) -> Bool {
  if slots.size == 0 or not 0 <= i < order.upcoming.size { return false }
  if slots[0].source == :item(order.upcoming[i].id) { return true }

  (every slot in slots { slot.source != :item(order.upcoming[i].id) })
    and (slots[0].source is :filler(_) or any k in i..order.upcoming.size {
      slots[0].source == :item(order.upcoming[k].id)
        or (order.upcoming[k].fixed_start is some(start) and start < frame)
    })
}

pub proof fn order_survives_passing(
  slots: [Slot],
  before: Order,
  after: Order,
  was_on_air: Source?,
) {
  require slots.size > 0 and after.has_moved_on_until(slots[0].end, before)
  require fills_last(slots, before, was_on_air) and every slot in slots { slots[0].end <= slot.end }
  require plans_no_past_item(slots, before, was_on_air) and keeps_order(slots, before)
  require every i in 0..before.upcoming.size - after.upcoming.size {
    every b in 1..slots.size { slots[b].source != :item(before.upcoming[i].id) }
  }

  claim plans_no_past_item(slots, after, slots[0].source)
  claim keeps_order(slots, after) and fills_last(slots, after, slots[0].source)
}

pub proof fn order_survives_airing(before: [Slot], after: [Slot], kept: Order, frame: Int) {
  require timeline.is_rest_of(after, before, frame) and fills_last(before, kept, before[0].source)
  require if before[0].source is :item(id) { kept.past.has(id) }
  require plans_no_past_item(before, kept, before[0].source) and keeps_order(before, kept)
  claim plans_no_past_item(after, kept, before[0].source)
  claim keeps_order(after, kept) and fills_last(after, kept, before[0].source)
}

pub proof fn survive_passing(slots: [Slot], before: Order, after: Order, faults: Faults) {
  require after.has_moved_on_from(before)
  require meets_fixed_starts(slots, before, faults) and airs_no_stale_trailer(slots, before)
  claim meets_fixed_starts(slots, after, faults) and airs_no_stale_trailer(slots, after)
}

pub proof fn survive_airing(
  before: [Slot],
  after: [Slot],
  kept: Order,
  faults: Faults,
  frame: Int,
) {
  require timeline.is_rest_of(after, before, frame) and order.starts_from(kept.upcoming, frame)
  require meets_fixed_starts(before, kept, faults) and airs_no_stale_trailer(before, kept)
  claim meets_fixed_starts(after, kept, faults) and airs_no_stale_trailer(after, kept)
}

pub proof fn fillers_survive_passing(
  slots: [Slot],
  before: Order,
  after: Order,
  promotes: Map<MediaId, ItemId>,
  was_on_air: Source?,
) {
  require slots.size > 0 and after.has_moved_on_until(slots[0].end, before)
  require every slot in slots { slots[0].end <= slot.end }
  require airs_no_stale_filler(slots, before, promotes, was_on_air)
  require was_on_air != slots[0].source
    or after.upcoming.size == before.upcoming.size
    or before.upcoming[before.upcoming.size - after.upcoming.size - 1].fixed_start is not none

  claim airs_no_stale_filler(slots, after, promotes, slots[0].source)
}

pub proof fn fillers_survive_airing(
  before: [Slot],
  after: [Slot],
  kept: Order,
  promotes: Map<MediaId, ItemId>,
  frame: Int,
) {
  require timeline.is_rest_of(after, before, frame)
    and airs_no_stale_filler(before, kept, promotes, before[0].source)
  claim airs_no_stale_filler(after, kept, promotes, before[0].source)
}

pub proof fn programs_survive_passing(
  slots: [Slot],
  before: Order,
  after: Order,
  faults: Faults,
  readiness: Readiness,
  then: Int,
  now: Int,
) {
  require after.has_moved_on_until(now + 1, before) and then <= now
  require puts_programs_first(slots, before, faults, readiness, then)
    and plans_no_failed_item(slots, before, faults)
  require plans_nothing_past_its_end(slots, before)
  claim puts_programs_first(slots, after, faults, readiness, now)
    and plans_no_failed_item(slots, after, faults)
  claim plans_nothing_past_its_end(slots, after)

  // The last item to be passed is the one that's now on air.
  spec last = before.upcoming.size - after.upcoming.size - 1
  claim if has_whole_block(slots, before, faults, readiness, then, last) {
    has_whole_block(slots, after, faults, readiness, now, -1)
  }

  claim every k in 0..after.upcoming.size {
    are_apart(after, -1, k) or not are_apart(before, last + 1 + k, last)
  }
}

pub proof fn programs_survive_airing(
  before: [Slot],
  after: [Slot],
  kept: Order,
  faults: Faults,
  readiness: Readiness,
  frame: Int,
) {
  require timeline.is_rest_of(after, before, frame)
  require if before[0].source is :item(id) { kept.past.has(id) }
  require puts_programs_first(before, kept, faults, readiness, frame)
    and plans_no_failed_item(before, kept, faults)
  require plans_nothing_past_its_end(before, kept)
  claim puts_programs_first(after, kept, faults, readiness, frame)
    and plans_no_failed_item(after, kept, faults)
  claim plans_nothing_past_its_end(after, kept)
  claim if has_whole_block(before, kept, faults, readiness, frame, -1) {
    has_whole_block(after, kept, faults, readiness, frame, -1)
  }
}
