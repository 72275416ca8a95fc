// The fillers that are planned for one gap, in which each may air many times.

must only panic explicitly

import ./fillers { Filler, Offer }
import ./timeline { Frame, MediaId, frames_after }

// A reel has at most this many showings more than there are fillers, so that a distant fixed start
// doesn't make a call slow. Since that many are repeats, it always reaches past the notice.
const most_repeats = 2000

// One airing of a filler. `ready` is the first frame at which it could have started.
pub data Showing { filler: Filler, ready: Frame, start: Frame, end: Frame }

pub type Reel {
  pub readonly start: Frame,
  pub readonly deadline: Frame,
  pub readonly showings: List<Showing> = [],

  // If the reel stops short only because it's so long, the gap has to be planned again by this
  // frame. That leaves enough showings still to come to fit the gap's end.
  pub readonly refill_by: Frame? = none,

  // The fillers that may be added, with those to favor first, and how long each rests afterward.
  offers: List<Offer>,
  rest: Frame,
}
  claim @start <= @deadline and are_in_order(@showings, @start, @deadline)

pub fn Reel.new(take offers: List<Offer>, rest: Frame, start: Frame, deadline: Frame) -> Reel {
  proved require start <= deadline

  Reel { start, deadline, offers, rest }
}

pub fn Reel.end(self) -> Frame { @showings.last()?.end else @start }

// The frames that it takes from the holding picture.
pub fn Reel.total(self) -> Int { @showings.sum(showing => showing.end - showing.start) }

pub fn Reel.is_full(self) -> Bool { @total() == @deadline - @start }

pub fn Reel.add(edit self, offer: Offer, start: Frame, end: Frame) {
  proved require @end() <= start < end <= @deadline

  @showings.push(Showing { filler: offer.filler, ready: offer.ready, start, end })
  note_played(edit @offers, offer.filler.media, frames_after(end, @rest))
}

// The filler rests until `rested`, and goes to the back so that the others have their turn.
pub fn note_played(edit offers: List<Offer>, media: MediaId, rested: Frame) {
  if offers.find_where(offer => offer.filler.media == media) is some(at) {
    used = offers.remove(at)
    offers.push(Offer { ..used, ready: rested })
  }
}

// Adds fillers in turn, each as soon as it's ready, until none of them fits.
pub fn Reel.topped_up(take self) -> Reel {
  claim (result.start, result.deadline) == (@start, @deadline)

  var reel = self
  most_showings = reel.offers.size + most_repeats
  while reel.end() < reel.deadline {
    if reel.showings.size >= most_showings {
      reel.refill_by = reel.showings[most_showings - most_repeats / 2].start
      break
    }

    end = reel.end()
    at = reel.offers.find_min_by(offer => max(offer.ready, end)) else break
    offer = reel.offers[at]
    start = max(offer.ready, end)
    if start + offer.filler.shortest <= reel.deadline {
      reel.add(offer, start, min(start + offer.filler.length, reel.deadline))
    } else {
      // It won't fit after any of the others either.
      _ = reel.offers.remove(at)
    }
  }

  reel
}

pub spec fn are_in_order(showings: [Showing], start: Int, end: Int) -> Bool {
  every i, showing in showings {
    start <= showing.start < showing.end <= end and (i == 0 or showings[i - 1].end <= showing.start)
  }
}
