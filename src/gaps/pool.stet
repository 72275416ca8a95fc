// The fillers that are on offer for a gap.

must only panic explicitly

import ./fillers { Offer }
import ./reel
import ../timeline { Frame, MediaId, frames_after }

pub data Pool {
  // The one that aired longest ago comes first.
  offers: List<Offer> = [],

  // The frame by which a filler could be ready, if it were asked for now.
  prepared_by: Frame = 0,

  // The frames that must pass after a filler, before it's played again.
  pause: Frame = 0,
}

pub fn Pool.note_played(edit self, media: MediaId, end: Frame) {
  reel.note_played(edit @offers, media, frames_after(end, @pause))
}

pub spec fn Pool.has(self, media: MediaId) -> Bool { reel.is_offered(@offers, media) }
