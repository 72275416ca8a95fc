// The fillers that are planned for one gap, in which each may air many times.

must only panic explicitly

import ./fillers { Filler, Offer }
import ./timeline { Frame, MediaId, end_of_time, frames_after }

// One airing of a filler. `ready` is the first frame at which it could have started.
pub data Showing { filler: Filler, ready: Frame, start: Frame, end: Frame }

pub type Reel {
  pub readonly start: Frame,
  pub readonly deadline: Frame,
  pub readonly showings: List<Showing> = [],

  // The fillers that may be added, with those to favor first, and how long each rests afterward.
  offers: List<Offer>,
  rest: Frame,
}
  claim @start <= @deadline and are_in_order(@showings, @start, @deadline)

pub fn Reel.new(take offers: List<Offer>, rest: Frame, start: Frame, deadline: Frame) -> Reel {
  proved require start <= deadline

  Reel { start, deadline, offers, rest }
}

pub fn Reel.end(self) -> Frame { @showings.last()?.end else @start }

pub fn Reel.add(edit self, offer: Offer, start: Frame, end: Frame) {
  proved require @end() <= start < end <= @deadline

  @showings.push(Showing { filler: offer.filler, ready: offer.ready, start, end })
  note_played(edit @offers, offer.filler.media, frames_after(end, @rest))
}

// The filler rests until `rested`, and goes to the back so that the others have their turn.
pub fn note_played(edit offers: List<Offer>, media: MediaId, rested: Frame) {
  if offers.find_where(offer => offer.filler.media == media) is some(at) {
    used = offers.remove(at)
    offers.push(Offer { ..used, ready: rested })
  }
}

pub spec fn are_in_order(showings: [Showing], start: Int, end: Int) -> Bool {
  every i, showing in showings {
    start <= showing.start < showing.end <= end and (i == 0 or showings[i - 1].end <= showing.start)
  }
}
