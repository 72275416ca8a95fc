// Trailers are favored in a gap as far as that costs no holding picture. Once a gap has been
// fitted, its plain fillers give up what time they can to them, and they're put first.

part of gap

// One airing of a filler, which has yet to be given its place in the gap.
data Part { offer: Offer, frames: Frame }

fn as_parts(offers: [Offer], frames: [Frame]) -> List<Part> {
  proved require frames.size == offers.size

  List.filled_by(offers.size, i => Part { offer: offers[i], frames: frames[i] })
}

// Returns a reel that fills just as much, with the trailers that it has room for, and those first.
fn Gap.with_trailers_first(self, take chosen: Reel) -> Reel {
  claim (result.start, result.deadline) == (chosen.start, chosen.deadline)
  claim if chosen.draws_on(@pool.offers) { result.draws_on(@pool.offers) }

  if chosen.refill_by is not none { return chosen }

  // It first supposes that all are ready, since a trailer may itself cover another filler's wait.
  // Failing that, any holding picture that there has to be can come first, and cover some of it.
  parts = @parts_of(chosen)
  opening = chosen.showings.first()?.start else return chosen
  ready = @pool.offers.map(offer => offer.ready).max() else opening
  latest = max(opening, min(ready, chosen.deadline - chosen.total))
  for start in [end_of_time, latest] {
    roomier = with_room_for_trailers(parts, start) else break
    better = @arranged(roomier, opening, chosen) else @arranged(roomier, latest, chosen)
    if better is some(found) { return found }
  }

  @arranged(parts, opening, chosen) else chosen
}

// Returns each filler's first showing in the reel, and then the others. One that it could add
// without a repeat gets an empty part.
fn Gap.parts_of(self, chosen: Reel) -> List<Part> {
  var lengths = Map<MediaId, List<Frame>>()
  for showing in chosen.showings {
    lengths.get_or_insert(showing.filler.media, []).push(showing.length())
  }

  var firsts = List<Part>(), repeats = List<Part>()
  for offer in @pool.offers {
    if lengths.get(offer.filler.media) is some(all) {
      for i, frames in all {
        if i == 0 {
          firsts.push(Part { offer, frames })
        } else {
          repeats.push(Part { offer, frames })
        }
      }
    } else if not offer.has_aired {
      firsts.push(Part { offer, frames: 0 })
    }
  }

  firsts + repeats
}

// Returns the parts with new lengths that take as long from `start`, if the plain ones can give
// time to more trailers.
fn with_room_for_trailers(parts: [Part], start: Frame) -> List<Part>? {
  claim if result is some(roomier) { roomier.size == parts.size }

  var wanted = List<Size>(), plain = List<Size>(), room: Frame = 0, from = start
  for i, part in parts {
    if not part.offer.is_favored {
      plain.push(i)
      room = frames_after(room, part.frames)
    } else if part.frames == 0 {
      wanted.push(i)
    } else if part.offer.ready <= start {
      // It can go first, and cover the others' wait.
      from = frames_after(from, part.frames)
    }
  }

  plain.sort_by_int(i => max(parts[i].offer.ready, from))
  others = plain.map(i => parts[i].offer)
  admitted = fillers.admit(wanted.map(i => parts[i].offer), others, room, from)
  if admitted.sum() == 0 { return none }

  var roomier = copy parts
  for n, frames in admitted { roomier[wanted[n]].frames = frames }
  for n, frames in fillers.choose(others, room - admitted.sum(), from) {
    roomier[plain[n]].frames = frames
  }

  roomier
}

// Returns a reel for the same gap, if the parts can be played from `opening` with no break. They go
// in rounds, with the trailers first in each as far as they're ready.
fn Gap.arranged(self, parts: [Part], opening: Frame, gap: Reel) -> Reel? {
  claim if result is some(chosen) {
    (chosen.start, chosen.deadline) == (gap.start, gap.deadline) and chosen.draws_on(@pool.offers)
  }

  var counts = Map<MediaId, Int>(), waiting = List<(Int, Part)>()
  for part in parts.filter(part => part.frames > 0) {
    media = part.offer.filler.media
    counts.increment(media)
    waiting.push((@turns.had_by(media) + (counts.get(media) else 0), part))
  }

  waiting.sort_by(((round, part)) => (round, not part.offer.is_favored))
  var queue = waiting.reversed().map(((_, part)) => (part.offer.filler.media, part.frames))

  var chosen = Reel(@pool.offers, @pool.pause, gap.start, gap.deadline), next = opening
  while queue.first() is some((latest, _)) {
    invariant (chosen.start, chosen.deadline) == (gap.start, gap.deadline)
      and chosen.draws_on(@pool.offers)

    // No filler can follow itself, so one that has most of what's left can't wait for its round.
    is_pressed = (counts.get(latest) else 0) > queue.size / 2 and chosen.is_ready(latest, next)
    at = try queue.find_last_where(((media, _)) => {
      if is_pressed { media == latest } else { chosen.is_ready(media, next) }
    })

    (media, frames) = queue.remove(at)
    counts.get_or_insert(media, 1) -= 1
    if not chosen.play(media, next, frames) { return none }
    next = chosen.end()
  }

  // Stretches of holding picture may have run together.
  chosen.top_up()
  chosen
}
