// Chooses fillers whose lengths add up to a gap.

must only panic explicitly

import ./timeline { Frame, Length, MediaId }

// A clip that can be played for any number of frames from `shortest` to `length`.
pub data Filler { media: MediaId, length: Length, shortest: Length } where shortest <= length

// The exact search takes time and memory in proportion to the gap, so a longer gap is first brought
// down to this by taking fillers as they come. It's an hour at 60 frames a second.
const longest_search = 216_000

type ShortGap = Int where 0 <= it <= longest_search

// Returns the frames to play of each filler, with 0 for one that isn't used. They fill as much of
// the gap as any choice could, and favor the fillers that come first. With `needs_first`, only
// choices that include the first filler count.
pub fn choose(fillers: [Filler], gap: Frame, needs_first: Bool = false) -> List<Frame> {
  claim is_playable(fillers, result) and result.sum() <= gap

  var frames = List<Frame>(), left = gap
  for i, filler in fillers {
    invariant is_playable(fillers[..i], frames) and left >= 0 and frames.sum() + left == gap

    if left <= longest_search {
      return frames + search(fillers[i..], left, needs_first and i == 0)
    }

    taken = if filler.shortest <= left { min(filler.length, left) } else { 0 }
    if needs_first and i == 0 and taken == 0 { return List.filled(fillers.size, Frame(0)) }

    frames.push(taken)
    left -= taken
  }

  frames
}

pub spec fn is_playable(fillers: [Filler], frames: [Frame]) -> Bool {
  frames.size == fillers.size and every i, filler in fillers {
    frames[i] == 0 or filler.shortest <= frames[i] <= filler.length
  }
}

fn search(fillers: [Filler], gap: ShortGap, needs_first: Bool) -> List<Frame> {
  claim is_playable(fillers, result) and result.sum() <= gap

  // `before[i]` has the totals that the fillers before the ith can make, and `totals` those of all
  // that were tried.
  var before = List<Totals>(), totals = Totals.just_zero(gap)
  for i, filler in fillers {
    if totals.has(gap) { break }

    var next = totals.plus(filler)
    if i > 0 or not needs_first { next.add_all(totals, 0) }
    before.push(replace(edit totals, next))
  }

  // Work back from the best total, and use a filler only if those before it can't do without it.
  var frames = List.filled(fillers.size, Frame(0))
  var left = totals.highest(gap) else return frames
  for i, earlier in reverse before {
    invariant is_playable(fillers, frames) and left >= 0 and frames.sum() + left <= gap

    if earlier.has(left) { continue }

    frames[i] = longest_part(fillers[i], left, earlier)
    left -= frames[i]
  }

  frames
}

// Returns the most that this filler can be of `total`, if the earlier ones make up the rest.
fn longest_part(filler: Filler, total: Frame, earlier: Totals) -> Length {
  claim filler.shortest <= result <= filler.length and result <= total

  for frames in reverse filler.shortest..=min(filler.length, total) {
    if earlier.has(total - frames) { return frames }
  }

  panic("every total in the search was made from an earlier one")
}

// A set of frame counts, with a bit for each. Those too high for its words are left out.
type Totals { words: List<u64> }

fn Totals.just_zero(highest: ShortGap) -> Totals {
  var words = List.filled(highest / 64 + 1, u64(0))
  words[0] = 1
  Totals { words }
}

fn Totals.has(self, total: Frame) -> Bool {
  @words.get(total / 64) is some(word) and (word >> (total % 64)) & 1 == 1
}

fn Totals.highest(self, limit: ShortGap) -> Frame? {
  claim if result is some(total) { total <= limit }

  for total in reverse 0..=limit {
    if @has(total) { return total }
  }

  none
}

// Returns the totals that these become when the filler is played too.
fn Totals.plus(self, filler: Filler) -> Totals {
  var sums = Totals { words: List.filled(@words.size, u64(0)) }
  sums.add_all(self, filler.shortest)

  // Each pass doubles how many of the filler's lengths are covered.
  var covered: Length = 1
  lengths = filler.length - filler.shortest + 1
  while covered < lengths {
    step = min(covered, lengths - covered)
    sums.add_all(copy sums, step)
    covered += step
  }

  sums
}

// Adds each of the other set's totals, raised by `frames`.
fn Totals.add_all(edit self, other: Totals, frames: Frame) {
  require other.words.size == @words.size
  claim @words.size == old @words.size

  whole_words = frames / 64
  bits = frames % 64
  var carry = u64(0)
  for to in whole_words..@words.size {
    word = other.words[to - whole_words]
    @words[to] |= (word <<% bits) | carry
    carry = if bits == 0 { 0 } else { word >> (64 - bits) }
  }
}
