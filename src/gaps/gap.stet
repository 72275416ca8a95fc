// One gap before a fixed start, with all that its fit depends on.

must only panic explicitly

import ./fillers { Filler }
import ./pool { Pool }
import ./queue { Queue, Sequence }
import ./reel { Reel }
import ../rotation { Turns }
import ../timeline { Frame, MediaId }

pub data Gap {
  start: Frame,
  deadline: Frame,
  pool: Pool,

  // The fillers that have aired in it before `start`.
  turns: Turns = Turns(),

  // The filler on air, if it plays on up to `start`.
  opener: MediaId? = none,

  // It lies beyond the far end of a very long gap, so it will be planned again before it airs.
  is_provisional: Bool = false,
} where start <= deadline

pub fn Gap.length(self) -> Frame { @deadline - @start }

pub fn Gap.has_trailers(self) -> Bool { @pool.offers.any(offer => offer.filler.is_trailer) }

// There are both trailers and plain fillers, so favoring can make a difference.
pub fn Gap.is_mixed(self) -> Bool {
  @has_trailers() and @pool.offers.any(offer => not offer.filler.is_trailer)
}

// Returns the fillers that aren't too long for it.
pub fn Gap.usable_fillers(self) -> List<Filler> {
  @pool.offers.filter_map(offer => if offer.filler.shortest <= @length() {
    some(offer.filler)
  } else {
    none
  })
}

pub fn Gap.queue(self, sequence: Sequence) -> Queue {
  claim result.draws_on(@pool)

  Queue(@pool, @turns, sequence)
}

pub fn Gap.empty_reel(self, take queue: Queue) -> Reel {
  claim if queue.draws_on(@pool) { @is_fitted_by(result) }

  Reel(queue, @start, @deadline)
}

// Returns what's left of the gap, if the filler on air stops at `end`.
pub fn Gap.after(self, media: MediaId, end: Frame) -> Gap {
  proved require end <= @deadline
  claim (result.start, result.deadline) == (end, @deadline)
  claim every each: MediaId {
    if result.pool.has(each) { @pool.has(each) }
  }

  var left = Gap { ..copy self, start: end }
  left.pool.note_played(media, end)
  if end > @start {
    left.opener = media
    if not @turns.has_aired(media) { left.turns.note_aired(media) }
  }

  left
}

// The reel is for this gap, and has only fillers that are on offer.
pub spec fn Gap.is_fitted_by(self, chosen: Reel) -> Bool {
  (chosen.start, chosen.deadline) == (@start, @deadline) and chosen.draws_on(@pool)
}
