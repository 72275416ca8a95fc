// The order in which fillers are picked for a gap.

must only panic explicitly

import ./fillers { Offer }
import ./pool { Pool }
import ../rotation { Turns }
import ../timeline { Frame, MediaId, frames_after }

pub type Sequence =
  // The one that aired longest ago comes first, as if none were a trailer and the gap were new.
  | by_age

  // Those that have had the fewest turns in the gap come first.
  | in_rounds

  // The same, with the trailers first in each round.
  | trailers_first

pub type Queue { pub readonly sequence: Sequence, pub readonly pause: Frame, places: List<Place> }

// `round` is the one in which its next turn comes.
data Place { offer: Offer, round: Size }

pub fn Queue.new(pool: Pool, turns: Turns, sequence: Sequence) -> Queue {
  claim result.draws_on(pool)

  var places = pool.offers.map(offer => {
    Place { offer, round: if sequence is :by_age { 0 } else { turns.had_by(offer.filler.media) } }
  })

  if sequence is not :by_age {
    places.sort_by_int(place => 2 * place.round + if sequence.favors(place.offer) { 0 } else { 1 })
  }

  Queue { sequence, pause: pool.pause, places }
}

fn Sequence.favors(self, offer: Offer) -> Bool {
  self is :trailers_first and offer.filler.is_trailer
}

pub fn Queue.size(self) -> Size { @places.size }

pub fn Queue.offers(self) -> List<Offer> {
  claim every offer in result { @has(offer.filler.media) }

  @places.map(place => place.offer)
}

pub fn Queue.offer_of(self, media: MediaId) -> Offer? {
  claim if result is some(offer) { offer.filler.media == media and @has(media) }

  @places.first_where(place => place.offer.filler.media == media)?.offer
}

// Returns the first filler that's ready by this frame, or else the one that's ready soonest.
pub fn Queue.next_at(self, frame: Frame) -> Offer? {
  claim if result is some(offer) { @has(offer.filler.media) }

  @places.first_where(place => place.offer.ready <= frame)?.offer
    else @places.min_by(place => place.offer.ready)?.offer
}

// Returns the offers in their order, except that a favored trailer that's a round ahead of a plain
// filler waits behind them all.
pub fn Queue.with_leaders_last(self) -> List<Offer> {
  plain = @places.filter(place => not @sequence.favors(place.offer))
  due = plain.map(place => place.round).min() else 0
  order = @places.sorted_by(place => @sequence.favors(place.offer) and place.round > due)
  order.map(place => place.offer)
}

// The filler pauses after `end`, and goes to the back so that the others have their turn. A favored
// trailer stays ahead of the plain fillers that have had as many turns.
pub fn Queue.note_played(edit self, media: MediaId, end: Frame) {
  claim @has_no_more_than(old self)

  at = @places.find_where(place => place.offer.filler.media == media) else return
  var played = @places.remove(at)
  played.offer.ready = frames_after(end, @pause)
  played.round += 1
  ahead_of = if @sequence.favors(played.offer) {
    @places.find_where(place => not place.offer.filler.is_trailer and place.round >= played.round)
  } else {
    none
  }

  @places.insert(ahead_of else @places.size, played)
}

pub fn Queue.retain(edit self, keeps: fn(Offer) -> Bool) {
  claim @has_no_more_than(old self)

  @places.retain(place => keeps(place.offer))
}

pub spec fn Queue.has(self, media: MediaId) -> Bool {
  any place in @places { place.offer.filler.media == media }
}

pub spec fn Queue.has_no_more_than(self, earlier: Queue) -> Bool {
  every media: MediaId {
    if @has(media) { earlier.has(media) }
  }
}

pub spec fn Queue.draws_on(self, pool: Pool) -> Bool {
  every media: MediaId {
    if @has(media) { pool.has(media) }
  }
}
