// The items that the plan drops or shortens, and why.

part of schedule

pub type Reason = no_time | failed_media | stale_trailer

// An item that the plan drops or shortens. `frames` is how many it gets, with those that have
// aired.
pub data Loss { id: ItemId, frames: Frame, reason: Reason }

// Returns the items that don't get their whole length, from the one on air onward. If a take gives
// that one a rest, the rest stands in for it.
pub fn Schedule.losses(self, cues: Cues) -> List<Loss> {
  var losses = List<Loss>()
  has_rest = @pending_rest() is some(rest) and not rest.is_empty()
  if @airing is some(airing) and airing.entry is some(entry) and not has_rest {
    // A late program that's lost during its wait gets no frames.
    frames = max(@airing_until() - @shown_since(airing), 0)
    is_stale = @is_stale_on_air(entry.promotes)
    if @loss(entry, frames, @airing_until(), is_stale) is some(loss) { losses.push(loss) }
  }

  planned = Map.of(@plan.slots, slot => (slot.source, slot))
  var turn = if @is_airing(:holding) { @now() } else { @airing_until() }
  var staleness = Staleness(@order, @now())
  for entry in @order.upcoming {
    slot = planned.get(:item(entry.id))
    frames = slot.map(each => each.end - @shown_from(each)) else 0
    turn = slot?.end else entry.fixed_start else turn
    end = max(turn, cues.ready(:item(entry.id), @prepared_by()))
    if @loss(entry, frames, end, is_stale: staleness.pass(entry)) is some(loss) {
      losses.push(loss)
    }
  }

  losses
}

// `end` is the frame at which the item leaves the air, or if it's dropped, at which it could start.
fn Schedule.loss(self, entry: Entry, frames: Frame, end: Frame, is_stale: Bool) -> Loss? {
  // A live program that's late has lost its opening, even if it's planned to overrun by more.
  is_late =
    @joins.has(entry.id) and entry.fixed_start is some(start) and not entry.is_over_by(start)
  if (frames >= entry.length or entry.is_over_by(end)) and not is_late { return none }

  reason: Reason = if is_late or @faults.has_failed(entry.media) {
    :failed_media
  } else if is_stale {
    :stale_trailer
  } else {
    :no_time
  }

  Loss { id: entry.id, frames, reason }
}
