// What the daemon and the operator report. Each leaves the plan out of date until `replan` is
// called.

part of schedule

pub fn Schedule.append(edit self, entries: [Entry]) fails Refusal {
  proved require every entry in entries { items.is_checked(entry) and items.can_wait(entry) }

  @booked().append(entries, @prepared_by())
}

// Returns the items that it has given new media.
pub fn Schedule.amend(edit self, changes: [Change]) -> List<ItemId> fails Refusal {
  claim if fails { identical(self, old self) }

  media = Map.of(@order.upcoming, entry => (entry.id, entry.media))
  terms = Terms {
    earliest: @prepared_by(),
    on_air: @airing?.entry?.id,
    ended: @order.over_by(@now()),
  }

  @booked().amend(changes, terms)

  renewed =
    @booked().upcoming.filter(entry => media.get(entry.id) is some(was) and was != entry.media)
  renewed.map(entry => entry.id)
}

pub fn Schedule.set_fixed_start(edit self, id: ItemId, start: Frame?) fails Refusal {
  proved require start != some(end_of_time)
  claim if fails { identical(self, old self) }

  if @is_airing(:item(id)) { fail :already_started(id) }
  at = @upcoming_position(id)
  @booked().set_fixed_start(at, start, @prepared_by())
}

pub fn Schedule.set_fillers(edit self, take rotation: Rotation) { @rotation = rotation }

pub fn Schedule.fail_media(edit self, media: MediaId) { @faults.add(media) }

pub fn Schedule.restore_media(edit self, media: MediaId) { @faults.restore(media, @prepared_by()) }

// Takes the length that a live program is now expected to have.
pub fn Schedule.expect_live(edit self, id: ItemId, length: Length) fails Refusal {
  claim if fails { identical(self, old self) }

  _ = @live_since(id)
  @set_length(id, length, :expected)
}

// Takes the frame before which a live program ends. What has aired since then can't be helped.
pub fn Schedule.end_live(edit self, id: ItemId, end: Frame) fails Refusal {
  claim if fails { identical(self, old self) }

  since = @live_since(id)
  is_rest = @booked().upcoming.any(entry => entry.id == id and entry.is_rest)
  if since is none and not is_rest and end > @now() { fail :not_on_air(id) }

  until = max(end, @now())
  @set_length(id, until - (since else @now()), :reported(until))
}

// Returns when the live program went on air, or none if it's still to come.
fn Schedule.live_since(self, id: ItemId) -> Frame? fails Refusal {
  if @airing is some(airing) and airing.entry is some(entry) and entry.id == id {
    if entry.ending is :recorded { fail :not_live(id) }
    return airing.since
  }

  entry = if @pending_rest() is some(rest) and rest.id == id {
    rest
  } else {
    @booked().upcoming[@upcoming_position(id)]
  }

  if entry.ending is :recorded { fail :not_live(id) }
  if entry.is_over_by(@now()) { fail :already_over(id) }
  none
}

fn Schedule.upcoming_position(self, id: ItemId) -> Size fails Refusal {
  @booked().position(id)
    else fail if @booked().past.has(id) { Refusal.already_over(id) } else { :unknown_item(id) }
}

fn Schedule.set_length(edit self, id: ItemId, length: Frame, ending: Ending) {
  proved require ending is not :recorded
  proved require every entry in @booked().upcoming {
    entry.id != id or entry.is_rest or ending is :expected or length == 0
  }

  if edit @pending_take is some(pending) and pending.rest == id {
    pending.rest_report = Report { length, ending }
  } else if @booked().position(id) is some(at) {
    @booked().set_length(at, length, ending)
  } else if edit @airing is some(airing) and airing.entry is some(entry) {
    airing.entry = Entry { ..entry, length, ending }
    if edit @pending_take is some(pending)
        and pending.rest_report is some(report)
        and report.yields_to(ending, @plan.start) {
      pending.rest_report = none
    }
  }
}
