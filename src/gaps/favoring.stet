// Trailers are favored in a gap as far as that costs no holding picture. So once a gap has been
// fitted, its plain fillers give up what time they can to them.

must only panic explicitly

import ./fillers { Offer }
import ../timeline { Frame, frames_after }

// One airing of a filler, which has yet to be given its place in the gap.
pub data Part { offer: Offer, frames: Frame }

pub fn as_parts(offers: [Offer], frames: [Frame]) -> List<Part> {
  proved require frames.size == offers.size

  List.filled_by(offers.size, i => Part { offer: offers[i], frames: frames[i] })
}

// Returns the parts with new lengths that take as long from `start`, if the plain ones can give
// time to more trailers.
pub fn with_room_for_trailers(parts: [Part], start: Frame) -> List<Part>? {
  claim if result is some(roomier) { roomier.size == parts.size }

  var wanted = List<Size>(), plain = List<Size>(), room: Frame = 0, from = start
  for i, part in parts {
    if not part.offer.filler.is_trailer {
      plain.push(i)
      room = frames_after(room, part.frames)
    } else if part.frames == 0 {
      wanted.push(i)
    } else if part.offer.ready <= start {
      // It can go first, and cover the others' wait.
      from = frames_after(from, part.frames)
    }
  }

  plain.sort_by_int(i => max(parts[i].offer.ready, from))
  others = plain.map(i => parts[i].offer)
  admitted = fillers.admit(wanted.map(i => parts[i].offer), others, room, from)
  if admitted.sum() == 0 { return none }

  var roomier = copy parts
  for n, frames in admitted { roomier[wanted[n]].frames = frames }
  for n, frames in fillers.choose(others, room - admitted.sum(), from) {
    roomier[plain[n]].frames = frames
  }

  roomier
}
