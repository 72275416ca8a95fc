// The fillers that are on offer for a gap.

must only panic explicitly

import ./fillers { Offer }
import ../timeline { Frame, MediaId, frames_after }

pub data Pool {
  // The one that aired longest ago comes first.
  offers: List<Offer> = [],

  // The frame by which a filler could be ready, if it were asked for now.
  prepared_by: Frame = 0,

  // The frames that must pass after a filler, before it's played again.
  pause: Frame = 0,
}

// The filler pauses after `end`, and is now the one that aired last.
pub fn Pool.note_played(edit self, media: MediaId, end: Frame) {
  claim every each: MediaId {
    if @has(each) { (old self).has(each) }
  }

  at = @offers.find_where(offer => offer.filler.media == media) else return
  played = @offers.remove(at)
  @offers.push(Offer { ..played, ready: frames_after(end, @pause) })
}

pub spec fn Pool.has(self, media: MediaId) -> Bool { fillers.is_offered(@offers, media) }
