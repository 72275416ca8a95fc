// A program whose media is restored too late for its fixed start still runs from that frame, but
// unseen. So it has its usual slot in the plan, and viewers get the holding picture until they join
// it in progress.

part of schedule

// Returns what viewers get of the plan's slots, as far as the one that has frame `last`.
pub fn Schedule.shown_until(self, last: Int) -> Timeline {
  var shown = Timeline(@now())
  for slot in @plan.slots {
    if slot.start > last { break }

    shown.hold_until(@shown_from(slot))
    if shown.end < slot.end { shown.add(slot.source, slot.end) }
  }

  shown
}

// The frame up to which viewers get the holding picture in this slot.
fn Schedule.shown_from(self, slot: Slot) -> Frame {
  match slot.source {
    :holding => slot.end
    :item(id) => min(max(slot.start, @joins.get(id) else slot.start), slot.end)
    :filler(_) => slot.start
  }
}

// The frame from which viewers get what's on air.
fn Schedule.shown_since(self, airing: Airing) -> Frame {
  if airing.source is :item(id) and @joins.get(id) is some(join) { join } else { airing.since }
}

// Returns the frame at which each late program is ready, or at which the one on air was joined.
fn Schedule.find_joins(self, cues: Cues) -> Map<ItemId, Frame> {
  var joins = Map<ItemId, Frame>()
  if @airing?.entry is some(entry) and @joins.get(entry.id) is some(join) {
    joins[entry.id] = if join < @now() { join } else { @ready_to_join(entry, cues) }
  }

  for entry in @order.upcoming {
    if @faults.is_late(entry) { joins[entry.id] = @ready_to_join(entry, cues) }
  }

  joins
}

fn Schedule.ready_to_join(self, entry: Entry, cues: Cues) -> Frame {
  max(cues.ready(:item(entry.id), @prepared_by()), @faults.recovered_by(entry.media))
}

// Withdraws the request of each late program that the plan ends before it's ready. Returns whether
// there were any.
fn Schedule.skip_missed(self, edit requests: List<Request>) -> Bool {
  missed = @plan.slots.filter(slot => slot.source is :item(_) and @shown_from(slot) == slot.end)
  for edit request in requests {
    if missed.any(slot => slot.source == request.source) { request.need = sharing.nothing }
  }

  not missed.is_empty()
}
