// An operator can take a program to air. Until it's there, the plan follows a copy of the running
// order in which that program comes first, fixed at the frame when it's ready. The order itself is
// set aside, so a take that lapses leaves no trace.

part of schedule

// A take whose program has yet to air its first frame, which is `at`.
data Take {
  id: ItemId,
  at: Frame,

  // Here the rest is empty, and only keeps its id and its place. It's filled in on the copy.
  booked: Order,
  rest: ItemId? = none,

  // The last report under the rest's own id, unless one about the program on air has replaced it.
  rest_report: Report? = none,
} where rest != id

data Report { length: Frame, ending: Ending } where ending is not :recorded

// A later report about the program on air replaces it, unless both are guesses or its end has come.
fn Report.yields_to(self, later: Ending, now: Frame) -> Bool {
  if @ending is :reported(end) { end > now } else { later is :reported(_) }
}

// The running order that edits and reports apply to, with each item in its own place. After one of
// those, `review_take` has to be called before `replan`.
pub fn Schedule.booked(self) -> edit Order {
  if edit @pending_take is some(pending) { pending.booked } else { @order }
}

pub fn Schedule.take_program(edit self, id: ItemId, rest: ItemId?, cues: Cues) fails Refusal {
  claim if fails { identical(self, old self) }
  claim if succeeds { @is_taken(id) and @can_take(id, cues) }

  if @pending_take is some(pending) { fail :take_pending(pending.id) }
  if @is_airing(:item(id)) { fail :already_started(id) }

  var pending = Take { id, at: @take_frame(id, cues), booked: @order }
  if rest is some(rest_id) {
    if @order.has_seen(rest_id) { fail :duplicate_item(rest_id) }
    if @airing?.entry is some(entry) and entry.is_program {
      pending.booked.add_rest(entry.empty_rest(rest_id))
      pending.rest = rest_id
    }
  }

  @pending_take = pending
}

// Returns the frame at which the program would go on air, if it can be taken.
fn Schedule.take_frame(self, id: ItemId, cues: Cues) -> Frame fails Refusal {
  claim succeeds == @can_take(id, cues)

  entry = @booked().upcoming[@upcoming_position(id)]
  at = max(@now(), @ready_to_join(entry, cues))
  if entry.is_over_by(at) { fail :already_over(id) }
  if not entry.is_program { fail :not_a_program(id) }
  if entry.fixed_start is not none { fail :has_fixed_start(id) }
  if @faults.has_failed(entry.media) { fail :media_has_failed(id) }

  (_, next_start) = @booked().first_block()
  if next_start <= at { fail :fixed_start_comes_first(id) }
  at
}

// Brings a pending take up to date with an edit or a report. It lapses if it would now be refused.
pub fn Schedule.review_take(edit self, edit cues: Cues) {
  claim identical(@booked(), (old self).booked()) and @follows_take()
  claim if old @pending_take is some(was) and (old self).can_take(was.id, old cues) {
    @is_taken(was.id)
  }

  cued_at = @pending_rest()?.first_frame
  pending = @pending_take.take() else return
  @order = pending.booked

  at = @take_frame(pending.id, cues) catch _ { return }
  @order.bring_forward(pending.id, at)
  if @rest_after(pending, at, cues) is some(rest) {
    @order.update_rest(rest)
    if cued_at != rest.first_frame { cues.outdate(:item(rest.id)) }
  }

  @pending_take = Take { ..pending, at }
}

// Returns the rest of the program on air, if the take asks for one and cuts that program at `cut`.
fn Schedule.rest_after(self, pending: Take, cut: Frame, cues: Cues) -> Entry? {
  proved require cut >= @now()

  airing = try @airing
  entry = try airing.entry
  if @faults.has_failed(entry.media) or entry.is_over_by(cut) { return none }

  rest = try entry.rest(try pending.rest, cut - airing.since)
  if entry.ending is :recorded {
    // Viewers have missed all of a late recording that they haven't joined by then.
    is_unseen = @join_on_air(entry, cues) is some(join) and join >= cut
    return if is_unseen { entry.rest(rest.id, 0) } else { rest }
  }

  report = pending.rest_report else return rest
  Entry { ..rest, length: report.length, ending: report.ending }
}

// Returns the rest of a pending take, as it's planned.
fn Schedule.pending_rest(self) -> Entry? {
  @order.upcoming[try @order.position(try @pending_take?.rest)]
}

// If the item is the rest of a recording, returns the frame of that recording at which it resumes.
pub fn Schedule.resume_frame(self, id: ItemId) -> Frame? {
  entry = if @is_airing(:item(id)) {
    try @airing?.entry
  } else {
    @order.upcoming[try @order.position(id)]
  }

  if entry.is_rest and entry.ending is :recorded and not entry.is_over_by(@now()) {
    entry.first_frame
  } else {
    none
  }
}

pub fn Schedule.is_taken(self, id: ItemId) -> Bool { @pending_take?.id == id }

// It's a waiting program that can air, and would be ready before the next fixed start.
pub spec fn Schedule.can_take(self, id: ItemId, cues: Cues) -> Bool {
  any entry in @booked().upcoming {
    at = max(@now(), @ready_to_join(entry, cues))
    (entry.id == id and entry.is_program and entry.fixed_start is none)
      and not entry.is_over_by(at)
      and not @faults.has_failed(entry.media)
      and at < end_of_time
      and order.starts_from(@booked().upcoming, at + 1)
  }
}

pub spec fn Schedule.is_pending_rest(self, id: ItemId) -> Bool { @pending_take?.rest == id }

// If a take is pending, it's the one that was pending before.
pub spec fn Schedule.has_no_new_take(self, earlier: Schedule) -> Bool {
  pending = @pending_take else return true
  earlier.is_taken(pending.id) and earlier.pending_take?.rest == pending.rest
}

// The taken program is first, and fixed at the take's frame. The other items are as they were
// booked, apart from the details of the rest.
pub spec fn Schedule.follows_take(self) -> Bool {
  pending = @pending_take else return true
  taken = @order.upcoming.first() else return false
  (taken.id == pending.id and taken.fixed_start == pending.at)
    and (not taken.is_over_by(pending.at) and @faults.spares(taken))
    and order.starts_from(pending.booked.upcoming, pending.at)
    and @order.has_brought_forward(pending.rest, pending.booked)
    and if @cut_recording() is some(entry) {
      aired = pending.at - (@airing?.since else 0)
      every rest in @order.upcoming {
        if pending.rest == rest.id {
          (rest.is_rest and rest.ending is :recorded and rest.media == entry.media)
            and rest.first_frame == entry.first_frame + aired
            and rest.length == entry.length - aired
        }
      }
    }
}

// The recording that a take cuts is planned up to that very frame, where its rest picks up.
pub spec fn Schedule.plays_up_to_its_rest(self) -> Bool {
  @cut_recording() is none or @pending_take?.at == @airing_until()
}

// Returns the recorded program on air, if no fault touches it and it would outlast a pending take.
spec fn Schedule.cut_recording(self) -> Entry? {
  pending = try @pending_take
  airing = try @airing
  entry = try airing.entry
  is_cut = entry.is_program
    and entry.ending is :recorded
    and @faults.spares(entry)
    and pending.at < airing.since + entry.length
  if is_cut { entry } else { none }
}
