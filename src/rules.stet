// The rules that the plan has to keep, and why the passing of time doesn't break them.

import ./order { Order }
import ./timeline { MediaId, Slot }

// Every program with a fixed start goes on air at that very frame, unless it can't air at all.
pub spec fn meets_fixed_starts(slots: [Slot], order: Order, failed: Set<MediaId>) -> Bool {
  every entry in order.upcoming {
    if entry.fixed_start is some(start) and entry.length > 0 and not failed.has(entry.media) {
      any slot in slots { slot.start == start and slot.source == :item(entry.id) }
    }
  }
}

// Every item in the plan has either begun, or is in the order and isn't a trailer for a program
// that has started or comes before it, in the order or in the plan.
pub spec fn airs_no_stale_trailer(slots: [Slot], order: Order) -> Bool {
  every b, slot in slots {
    if slot.source is :item(id) and not order.past.has(id) {
      any j in 0..order.upcoming.size { may_air(slots, b, order, j) }
    }
  }
}

// The order's jth item is the one in the bth slot, and isn't stale there.
spec fn may_air(slots: [Slot], b: Int, order: Order, j: Int) -> Bool {
  0 <= b < slots.size
    and 0 <= j < order.upcoming.size
    and slots[b].source == :item(order.upcoming[j].id)
    and if order.upcoming[j].promotes is some(program) {
      not order.past.has(program)
        and (every i in 0..j { order.upcoming[i].id != program })
        and every a in 0..b { slots[a].source != :item(program) }
    }
}

pub proof fn survive_passing(slots: [Slot], before: Order, after: Order, failed: Set<MediaId>) {
  require after.has_moved_on_from(before)
  require meets_fixed_starts(slots, before, failed) and airs_no_stale_trailer(slots, before)
  claim meets_fixed_starts(slots, after, failed) and airs_no_stale_trailer(slots, after)
}

pub proof fn survive_airing(
  before: [Slot],
  after: [Slot],
  kept: Order,
  failed: Set<MediaId>,
  frame: Int,
) {
  require timeline.is_rest_of(after, before, frame) and order.starts_from(kept.upcoming, frame)
  require meets_fixed_starts(before, kept, failed) and airs_no_stale_trailer(before, kept)
  claim meets_fixed_starts(after, kept, failed) and airs_no_stale_trailer(after, kept)
}
