// A filler can be a trailer. It has no place in the running order, so it's kept from going stale by
// an *expiry*, which is the end of the last gap before its program.

part of schedule

// Returns the expiry of each filler that's a trailer. That's 0 if no gap is left for it.
fn Schedule.find_expiries(self) -> Map<MediaId, Frame> {
  claim @are_expiries(result)

  var expiries = Map<MediaId, Frame>()
  if @rotation.promotes.is_empty() { return expiries }

  openings = @order.block_openings(Set.of(@rotation.promotes.values()))
  staleness = Staleness(@order, @now())
  for media, program in @rotation.promotes {
    invariant every each, promoted in @rotation.promotes {
      _rest.has(each) or @is_expiry_for(promoted, expiries.get(each))
    }

    expiries[media] = if staleness.is_stale(program) {
      0
    } else {
      openings.get(program) else end_of_time
    }
  }

  expiries
}

spec fn Schedule.are_expiries(self, expiries: Map<MediaId, Frame>) -> Bool {
  every media, program in @rotation.promotes { @is_expiry_for(program, expiries.get(media)) }
}

// A trailer for this program isn't stale, if it's over by then.
spec fn Schedule.is_expiry_for(self, program: ItemId, expiry: Frame?) -> Bool {
  frame = expiry else return false
  frame == 0
    or (rules.is_still_to_come(@order, program) and rules.waits_until(@order, program, frame))
}

pub spec fn Schedule.promoted_by(self, media: MediaId) -> ItemId? { @rotation.promotes.get(media) }

pub spec fn Schedule.airs_no_stale_filler(self) -> Bool {
  rules.airs_no_stale_filler(@plan.slots, @order, @rotation.promotes, @airing?.source)
}
