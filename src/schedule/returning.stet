// Optional items are dropped for a program that's left out, and may come back at any call once it
// has missed its turn. A call that changes nothing else mustn't spoil a gap by that.

part of schedule

// A slot has begun, and this many items have left the order. If an item has missed its turn, this
// remembers the optional items that the plan still drops before the next fixed start.
fn Schedule.note_missed_turns(edit self, passed: Int) {
  // An item that goes on air leaves the order too, so it takes more than one to show a missed turn.
  // A filler passes its whole block, and so leaves no item to remember.
  if passed <= 1 { return }

  (entries, deadline) = @order.first_block()
  slots = @plan.slots[..@plan.slots.partition_point(slot => slot.start < deadline)]
  planned = Set.of(slots.map(slot => slot.source))
  @dropped = entries.filter(entry => {
    not entry.is_program
      and not planned.has(:item(entry.id))
      and not @faults.has_failed(entry.media)
  })
}

// Returns the requests with those of the dropped items withdrawn, if the new plan brings any of
// them back.
fn Schedule.holding_back(self, requests: [Request], plan: Timeline) -> List<Request>? {
  proved require @asks_for(requests)
  claim if result is some(held) { @asks_for(held) }

  if @dropped.is_empty() { return none }

  (entries, _) = @order.first_block()
  unchanged = entries.filter(entry => @dropped.has(entry))
  var sources = Set.of(unchanged.map(entry => Source.item(entry.id)))
  for slot in @plan.slots { _ = sources.swap_remove(slot.source) }
  if not plan.slots.any(slot => sources.has(slot.source)) { return none }

  List.filled_by(requests.size, i => {
    is_held = i > 0 and not requests[i].need.is_program and sources.has(requests[i].source)
    if is_held { requests[i].withdrawn() } else { requests[i] }
  })
}
