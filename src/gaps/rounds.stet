// In a gap that needs repeats, the fillers air in *rounds*, and each has one turn in each round.

must only panic explicitly

import ./favoring { Part, as_parts, with_room_for_trailers }
import ./fillers
import ./gap { Gap }
import ./queue { Queue }
import ./reel { Reel }
import ../timeline { Frame, MediaId, end_of_time, frames_after }

// A gap, and its fillers in the order of the present round.
pub type Rounds { pub readonly gap: read Gap, pub readonly queue: Queue }
  claim @queue.draws_on(@gap.pool)

pub fn Rounds.new(gap: Gap, favors_trailers: Bool = true) -> Rounds {
  Rounds { gap, queue: gap.queue(if favors_trailers { :trailers_first } else { :in_rounds }) }
}

// Returns a reel that can be given just the fillers that aren't too long for the gap.
pub fn Rounds.empty_reel(self) -> Reel {
  claim @gap.is_fitted_by(result)

  var usable = copy @queue
  usable.retain(offer => offer.filler.shortest <= @gap.length())
  @gap.empty_reel(usable)
}

// Returns a reel of the whole rounds that fit, but for the last if `keeps_last` is false.
pub fn Rounds.whole(self, keeps_last: Bool = true) -> Reel {
  claim @gap.is_fitted_by(result)

  var chosen = @empty_reel(), round: Frame = 0, left_of_round: Frame = 0
  offers = chosen.queue.offers()
  present = @gap.turns.had_by(offers.first()?.filler.media else return chosen)
  for offer in offers {
    round = frames_after(round, offer.filler.length)
    if @gap.turns.had_by(offer.filler.media) == present {
      left_of_round = frames_after(left_of_round, offer.filler.length)
    }
  }

  end = if keeps_last { @gap.deadline } else { @gap.deadline - round }
  beyond = end - @gap.start - left_of_round
  if round > 0 and beyond >= 0 { chosen.take_turns_until(end - beyond % round) }

  chosen
}

// Returns a fit in which a search picks the fillers that have a turn in the last round.
pub fn Rounds.with_last_round_searched(self) -> Reel? {
  claim if result is some(chosen) { @gap.is_fitted_by(chosen) }

  whole = @whole()

  // The first round has been searched already.
  if whole.showings.is_empty() and @gap.turns.is_empty() { return none }

  // The filler that ends the whole rounds needn't be pausing, once they're all arranged.
  offers = whole.queue.offers()
  frames = fillers.choose(offers, @gap.deadline - whole.end(), start: end_of_time)
  opening = whole.showings.first()?.start else @gap.start
  @arranged(@parts_of(whole) + as_parts(offers, frames), opening)
}

// Returns the same showings in rounds, if they can be played like that.
pub fn Rounds.in_order(self, take chosen: Reel) -> Reel {
  proved require @gap.is_fitted_by(chosen)
  claim @gap.is_fitted_by(result)

  opening = chosen.showings.first()?.start else return chosen
  @arranged(@parts_of(chosen), opening) else chosen
}

// Returns a reel that fills just as much, with the trailers that it has room for, and those first.
pub fn Rounds.with_trailers_first(self, take chosen: Reel) -> Reel {
  proved require @gap.is_fitted_by(chosen)
  claim @gap.is_fitted_by(result)

  if chosen.refill_by is not none { return chosen }

  // It first supposes that all are ready, since a trailer may itself cover another filler's wait.
  // Failing that, any holding picture that there has to be can come first, and cover some of it.
  parts = @parts_of(chosen)
  opening = chosen.showings.first()?.start else return chosen
  ready = @gap.pool.offers.map(offer => offer.ready).max() else opening
  latest = max(opening, min(ready, chosen.deadline - chosen.total))
  for start in [end_of_time, latest] {
    roomier = with_room_for_trailers(parts, start) else break
    better = @arranged(roomier, opening) else @arranged(roomier, latest)
    if better is some(found) { return found }
  }

  @arranged(parts, opening) else chosen
}

// Returns each filler's first showing in the reel, and then the others. One that it could add
// without a repeat gets an empty part.
fn Rounds.parts_of(self, chosen: Reel) -> List<Part> {
  var lengths = Map<MediaId, List<Frame>>()
  for showing in chosen.showings {
    lengths.get_or_insert(showing.filler.media, []).push(showing.length())
  }

  var firsts = List<Part>(), repeats = List<Part>()
  for offer in @queue.offers() {
    if lengths.get(offer.filler.media) is some(all) {
      for i, frames in all {
        if i == 0 {
          firsts.push(Part { offer, frames })
        } else {
          repeats.push(Part { offer, frames })
        }
      }
    } else if not @gap.turns.has_aired(offer.filler.media) {
      firsts.push(Part { offer, frames: 0 })
    }
  }

  firsts + repeats
}

// Returns a reel, if the parts can be played from `opening` with no break. They go in rounds,
// with the trailers first in each as far as they're ready.
fn Rounds.arranged(self, parts: [Part], opening: Frame) -> Reel? {
  claim if result is some(chosen) { @gap.is_fitted_by(chosen) }

  var counts = Map<MediaId, Int>(), waiting = List<(Int, Part)>()
  for part in parts.filter(part => part.frames > 0) {
    media = part.offer.filler.media
    counts.increment(media)
    waiting.push((@gap.turns.had_by(media) + (counts.get(media) else 0), part))
  }

  waiting.sort_by(((round, part)) => (round, not part.offer.filler.is_trailer))
  var left = waiting.reversed().map(((_, part)) => (part.offer.filler.media, part.frames))

  var chosen = @gap.empty_reel(@queue), next = opening
  while left.first() is some((latest, _)) {
    // No filler can follow itself, so one that has most of what's left can't wait for its round.
    is_pressed = (counts.get(latest) else 0) > left.size / 2 and chosen.is_ready(latest, next)
    at = try left.find_last_where(((media, _)) => {
      if is_pressed { media == latest } else { chosen.is_ready(media, next) }
    })

    (media, frames) = left.remove(at)
    counts.get_or_insert(media, 1) -= 1
    if not chosen.play(media, next, frames) { return none }
    next = chosen.end()
  }

  // Stretches of holding picture may have run together.
  chosen.top_up()
  chosen
}
