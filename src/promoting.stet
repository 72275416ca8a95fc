// A filler can be a trailer. It has no place in the running order, so it's kept from going stale by
// an *expiry*, which is the end of the last gap before its program.

part of schedule

// Returns the expiry of each filler that's a trailer. That's 0 if no gap is left for it.
fn Schedule.find_expiries(self) -> Map<MediaId, Frame> {
  var expiries = Map<MediaId, Frame>()
  if @rotation.promotes.is_empty() { return expiries }

  openings = @order.block_openings(Set.of(@rotation.promotes.values()))
  begun = @order.begun_early()
  for media, program in @rotation.promotes {
    is_stale = @order.past.has(program) or begun.has(program)
    expiries[media] = if is_stale { 0 } else { openings.get(program) else end_of_time }
  }

  expiries
}
