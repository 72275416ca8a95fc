// An operator can take a program to air. Until it's there, the plan follows a copy of the running
// order in which that program comes first, fixed at the frame when it's ready. The order itself is
// set aside, so a take that lapses leaves no trace.

part of schedule

// A take whose program has yet to air its first frame, which is `at`.
data Take { id: ItemId, at: Frame, booked: Order }

// The running order that edits and reports apply to, with each item in its own place.
pub fn Schedule.booked(self) -> edit Order {
  if edit @pending_take is some(pending) { pending.booked } else { @order }
}

pub fn Schedule.take_program(edit self, id: ItemId, cues: Cues) fails Refusal {
  claim if fails { identical(self, old self) }

  if @pending_take is some(pending) { fail :take_pending(pending.id) }
  if @is_airing(:item(id)) { fail :already_started(id) }
  @pending_take = Take { id, at: @take_frame(id, cues), booked: @order }
}

// Returns the frame at which the program would go on air, if it can be taken.
fn Schedule.take_frame(self, id: ItemId, cues: Cues) -> Frame fails Refusal {
  entry = @booked().upcoming[@upcoming_position(id)]
  if entry.length == 0 { fail :already_over(id) }
  if not entry.is_program { fail :not_a_program(id) }
  if entry.fixed_start is not none { fail :has_fixed_start(id) }
  if @faults.has_failed(entry.media) { fail :media_has_failed(id) }

  at = max(@now(), @ready_to_join(entry, cues))
  (_, next_start) = @booked().first_block()
  if next_start <= at { fail :fixed_start_comes_first(id) }
  at
}

// Brings a pending take up to date with an edit or a report. It lapses if it would now be refused.
pub fn Schedule.review_take(edit self, cues: Cues) {
  pending = @pending_take.take() else return
  @order = pending.booked

  at = @take_frame(pending.id, cues) catch _ { return }
  @order.bring_forward(pending.id, at)
  @pending_take = Take { ..pending, at }
}

fn Schedule.is_taken(self, id: ItemId) -> Bool { @pending_take?.id == id }
