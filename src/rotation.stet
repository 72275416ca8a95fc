// The channel's fillers, with the one that has waited longest first.

must only panic explicitly

import ./gaps/fillers { Filler }
import ./refusal { Refusal }
import ./timeline { ItemId, Length, MediaId, end_of_time }

// A clip for closing gaps, as the daemon gives it.
pub data FillerClip {
  media: MediaId,
  length: Int,

  // The fewest frames that it may be played for. Without this, it's only played whole.
  shortest: Int? = none,

  // For a trailer, the program that it's for. That needn't be in the running order yet.
  promotes: ItemId? = none,
}

pub type Rotation {
  pub readonly fillers: List<Filler>,

  // The program that each trailer is for.
  pub readonly promotes: Map<MediaId, ItemId> = Map(),
}
  claim every filler in @fillers { filler.is_trailer == @promotes.has(filler.media) }

pub fn Rotation.empty() -> Rotation { Rotation { fillers: [] } }

pub fn Rotation.of(clips: [FillerClip]) -> Rotation fails Refusal {
  claim if succeeds {
    every clip in clips { result.promotes.get(clip.media) == clip.promotes }
  }

  var all = List<Filler>(), seen = Set<MediaId>(), promotes = Map<MediaId, ItemId>()
  for clip in clips {
    shortest = clip.shortest else clip.length
    if not 1 <= shortest <= clip.length <= end_of_time { fail :bad_filler(clip.media) }
    if seen.has(clip.media) { fail :duplicate_filler(clip.media) }

    seen.add(clip.media)
    is_trailer = clip.promotes is not none
    all.push(Filler { media: clip.media, length: clip.length, shortest, is_trailer })
    if clip.promotes is some(program) { promotes[clip.media] = program }
  }

  Rotation { fillers: all, promotes }
}

// What the list says of one filler, to keep while it's on air even if the list is replaced.
pub data Listing { length: Length, shortest: Length, promotes: ItemId? } where shortest <= length

pub fn Rotation.listing(self, media: MediaId) -> Listing? {
  filler = try @fillers.first_where(filler => filler.media == media)
  Listing { length: filler.length, shortest: filler.shortest, promotes: @promotes.get(media) }
}

// Sends a filler that has gone on air to the back.
pub fn Rotation.note_aired(edit self, media: MediaId) {
  if @fillers.find_where(filler => filler.media == media) is some(at) {
    aired = @fillers.remove(at)
    @fillers.push(aired)
  }
}

// The fillers that have aired in one gap. They're kept apart from the rotation, since the fillers
// can be replaced during a gap.
pub type Turns {
  // The round in which each last aired, counting from 1, and the latest of those.
  rounds: Map<MediaId, Size> = Map(),
  round: Size = 0,
}

pub fn Turns.new() -> Turns { Turns {} }

pub fn Turns.is_empty(self) -> Bool { @rounds.is_empty() }

pub fn Turns.has_aired(self, media: MediaId) -> Bool { @rounds.has(media) }

// A filler that's new, or has missed rounds, joins the present one and doesn't catch up.
pub fn Turns.had_by(self, media: MediaId) -> Size { max(@rounds.get(media) else 0, @round - 1) }

pub fn Turns.note_aired(edit self, media: MediaId) {
  if @had_by(media) == @round { @round += 1 }
  @rounds[media] = @round
}
