// A program whose media is restored too late for its fixed start still runs from that frame, but
// unseen. So it has its usual slot in the plan, and viewers get the holding picture until they join
// it in progress.

part of schedule

// Returns what viewers get of the plan's slots, as far as the one that has frame `last`.
pub fn Schedule.shown_until(self, last: Int) -> Timeline {
  claim result.start == @now()
  claim if last >= end_of_time {
    result.end == end_of_time and @is_shown_as(result.slots, @plan.slots.size)
  }

  var shown = Timeline(@now())
  for i, slot in @plan.slots {
    invariant shown.start == @now()
      and shown.end == if i == 0 { @now() } else { @plan.slots[i - 1].end }
    invariant @is_shown_as(shown.slots, i)

    if slot.start > last { break }

    shown.hold_until(@shown_from(slot))
    if shown.end < slot.end { shown.add(slot.source, slot.end) }
  }

  shown
}

// The frame up to which viewers get the holding picture in this slot.
fn Schedule.shown_from(self, slot: Slot) -> Frame {
  match slot.source {
    :holding => slot.end
    :item(id) => min(max(slot.start, @joins.get(id) else slot.start), slot.end)
    :filler(_) => slot.start
  }
}

// The frame from which viewers get what's on air.
fn Schedule.shown_since(self, airing: Airing) -> Frame {
  if airing.source is :item(id) and @joins.get(id) is some(join) { join } else { airing.since }
}

// Returns the frame at which each late program is ready, or at which the one on air was joined.
fn Schedule.find_joins(self, cues: Cues) -> Map<ItemId, Frame> {
  claim @are_joins(result)

  var joins = Map<ItemId, Frame>()
  if @airing?.entry is some(entry) and @join_on_air(entry, cues) is some(join) {
    joins[entry.id] = join
  }

  spec on_air = joins
  for i, entry in @order.upcoming {
    invariant every id: ItemId {
      if @order.past.has(id) { joins.get(id) == on_air.get(id) }
    }

    invariant every j, each in @order.upcoming {
      joins.has(each.id) == (j < i and @faults.is_late(each))
        and if joins.get(each.id) is some(join) { join >= @faults.recovered_by(each.media) }
    }

    if @faults.is_late(entry) { joins[entry.id] = @ready_to_join(entry, cues) }
  }

  joins
}

// If the program on air is late, returns the frame at which viewers joined it, or can.
fn Schedule.join_on_air(self, entry: Entry, cues: Cues) -> Frame? {
  if not @faults.is_late(entry) { return none }

  join = try @joins.get(entry.id)
  if join < @now() { join } else { @ready_to_join(entry, cues) }
}

fn Schedule.ready_to_join(self, entry: Entry, cues: Cues) -> Frame {
  max(cues.ready(:item(entry.id), @prepared_by()), @faults.recovered_by(entry.media))
}

// Withdraws the request of each late program whose slot would be over before it's ready.
fn Schedule.skip_missed(self, take requests: List<Request>) -> List<Request> {
  proved require @asks_for(requests) and @waits_for_late_programs()
  claim @asks_for(result)

  if @joins.is_empty() { return requests }

  // The fault may have left the items after it unprepared, and that's no reason for it to end
  // later.
  prepared = requests.map(request => Request { ..request, ready: 0 })
  trial = planner.plan(Situation { now: @now(), requests: prepared }).timeline
  missed = trial.slots.filter(slot => {
    // One that a take cuts during its wait has to carry on if that take lapses.
    slot.source is :item(_) and @shown_from(slot) == slot.end and @pending_take?.at != slot.end
  })

  requests.map(request => {
    is_missed = missed.any(slot => slot.source == request.source)
    if is_missed { request.withdrawn() } else { request }
  })
}

// It's late, and viewers have yet to join it.
fn Schedule.is_awaited(self, id: ItemId) -> Bool { @joins.get(id) is some(join) and join >= @now() }

pub spec fn Schedule.waits_for_late_programs(self) -> Bool { @are_joins(@joins) }

// Just the late programs are held back, each until its media has worked for the preroll.
spec fn Schedule.are_joins(self, joins: Map<ItemId, Frame>) -> Bool {
  (every entry in @order.upcoming {
    joins.has(entry.id) == @faults.is_late(entry)
      and if joins.get(entry.id) is some(join) { join >= @faults.recovered_by(entry.media) }
  })
    and if @airing?.entry is some(entry) and joins.get(entry.id) is some(join) {
      @faults.is_late(entry) and (join < @now() or join >= @faults.recovered_by(entry.media))
    }
}

// Apart from the holding picture, these are the plan's first `count` slots, each less its wait.
pub spec fn Schedule.is_shown_as(self, shown: [Slot], count: Int) -> Bool {
  count <= @plan.slots.size
    and (every seen in shown {
      seen.source is :holding or any j in 0..count { @shows(@plan.slots[j], seen) }
    })
    and every j in 0..count {
      @shown_from(@plan.slots[j]) == @plan.slots[j].end
        or any seen in shown { @shows(@plan.slots[j], seen) }
    }
}

spec fn Schedule.shows(self, slot: Slot, seen: Slot) -> Bool {
  (seen.source, seen.start, seen.end) == (slot.source, @shown_from(slot), slot.end)
}

// A program with a fixed start is shown only once its media has worked for the preroll, and an item
// that no fault touches is shown for all of its slot.
pub spec fn Schedule.shows_items_when_ready(self, shown: [Slot]) -> Bool {
  (every entry in @order.upcoming {
    (entry.fixed_start is none or @shows_once_recovered(entry, shown))
      and @shows_whole_if_spared(entry, shown)
  })
    and if @airing?.entry is some(entry) {
      (not @is_awaited(entry.id) or @shows_once_recovered(entry, shown))
        and @shows_whole_if_spared(entry, shown)
    }
}

spec fn Schedule.shows_once_recovered(self, entry: Entry, shown: [Slot]) -> Bool {
  recovered = @faults.recovered.get(entry.media) else return true
  every seen in shown { seen.source != :item(entry.id) or seen.start >= recovered }
}

spec fn Schedule.shows_whole_if_spared(self, entry: Entry, shown: [Slot]) -> Bool {
  every slot in @plan.slots {
    if slot.source == :item(entry.id) and @faults.spares(entry) {
      any seen in shown { seen == slot }
    }
  }
}
