// Chooses fillers whose lengths add up to a gap.

must only panic explicitly

part runs

import ../timeline { Frame, Length, MediaId, frames_after }

// A clip that can be played for any number of frames from `shortest` to `length`.
pub data Filler { media: MediaId, length: Length, shortest: Length, is_trailer: Bool = false }
  where shortest <= length

// A filler, and the first frame at which the daemon could switch to it.
pub data Offer { filler: Filler, ready: Frame = 0 }

fn Offer.wait(self, start: Frame) -> Frame { max(@ready - start, 0) }

// The exact search takes time and memory in proportion to the gap, so a longer gap is first brought
// down to this by taking fillers as they come. It's an hour at 60 frames a second.
pub const longest_search = 216_000

type ShortGap = Int where 0 <= it <= longest_search

// Returns the frames to play of each filler, with 0 for one that isn't used. They're played in this
// order from `start`, with no break, and none before it's ready. They fill as much of the gap as
// any such choice could, and favor the fillers that come first.
pub fn choose(offers: [Offer], gap: Frame, start: Frame = 0) -> List<Frame> {
  claim is_playable(offers, result) and result.sum() <= gap

  var frames = List<Frame>(), left = gap
  for i, offer in offers {
    next = frames_after(start, gap - left)
    if left <= longest_search { return frames + search(offers[i..], left, next) }

    fits = offer.ready <= next and offer.filler.shortest <= left
    taken = if fits { min(offer.filler.length, left) } else { 0 }
    frames.push(taken)
    left -= taken
  }

  frames
}

pub spec fn is_playable(offers: [Offer], frames: [Frame]) -> Bool {
  frames.size == offers.size and every i, offer in offers {
    frames[i] == 0 or offer.filler.shortest <= frames[i] <= offer.filler.length
  }
}

pub spec fn is_offered(offers: [Offer], media: MediaId) -> Bool {
  any offer in offers { offer.filler.media == media }
}

fn search(offers: [Offer], gap: ShortGap, start: Frame) -> List<Frame> {
  claim is_playable(offers, result) and result.sum() <= gap

  // `before[i]` has the totals that the fillers before the ith can make, and `totals` those of all
  // that were tried.
  var before = List<Totals>(), totals = Totals.just_zero(gap)
  for offer in offers {
    if totals.has(gap) { break }

    next = totals.with_option(offer, start)
    before.push(replace(edit totals, next))
  }

  // Work back from the best total, and use a filler only if those before it can't do without it.
  var frames = List.filled(offers.size, Frame(0))
  var left = totals.highest(gap) else return frames
  for i, earlier in reverse before {
    invariant is_playable(offers, frames) and left >= 0 and frames.sum() + left <= gap

    if earlier.has(left) { continue }

    frames[i] = longest_part(offers[i], start, left, earlier)
      else panic("every total in the search was made from an earlier one")
    left -= frames[i]
  }

  frames
}

// Returns the most that this filler can be of `total`, if the earlier ones make up the rest and
// last through its wait.
fn longest_part(offer: Offer, start: Frame, total: Frame, earlier: Totals) -> Length? {
  claim if result is some(frames) {
    offer.filler.shortest <= frames <= offer.filler.length and offer.wait(start) + frames <= total
  }

  for frames in reverse offer.filler.shortest..=min(
    offer.filler.length,
    total - offer.wait(start),
  ) {
    if earlier.has(total - frames) { return frames }
  }

  none
}

// Returns the frames to play of each trailer, so that the others can make up just the rest of
// `total` and last until those are ready. Each in turn is played for as long as that allows.
pub fn admit(trailers: [Offer], others: [Offer], total: Frame, start: Frame) -> List<Frame> {
  claim result.size == trailers.size and result.sum() <= total

  var frames = List.filled(trailers.size, Frame(0))
  if trailers.all(offer => offer.filler.shortest > total) { return frames }

  // It's quicker to try them all at once, and that works for a total of any size.
  var whole = List<Frame>(), spare: Int = total
  for offer in trailers {
    invariant spare < 0 or whole.sum() + spare == total

    if spare < 0 { break }

    taken = if offer.filler.shortest > total { 0 } else { offer.filler.length }
    whole.push(taken)
    spare -= taken
  }

  if spare >= 0
      and trailers.all(offer => offer.wait(start) <= spare)
      and choose(others, spare, start).sum() == spare {
    return whole
  }

  if total > longest_search { return frames }

  // `after` has the totals that can be made without each trailer and those before it, last first.
  var after = List<Totals>(), totals = Totals.just_zero(total)
  for offer in others { totals = totals.with_option(offer, start) }
  for offer in reverse trailers {
    next = totals.with_option(offer, start)
    after.push(replace(edit totals, next))
  }

  var left = total
  for i, later in after.reversed() {
    frames[i] = longest_part(trailers[i], start, left, later) else 0
    left -= frames[i]
  }

  frames
}

// A set of frame counts, with a bit for each. Those too high for its words are left out.
type Totals { words: List<u64> }

fn Totals.just_zero(highest: ShortGap) -> Totals {
  var words = List.filled(highest / 64 + 1, u64(0))
  words[0] = 1
  Totals { words }
}

fn Totals.has(self, total: Frame) -> Bool {
  @words.get(total / 64) is some(word) and (word >> (total % 64)) & 1 == 1
}

fn Totals.highest(self, limit: ShortGap) -> Frame? {
  claim if result is some(total) { total <= limit }

  for total in reverse 0..=limit {
    if @has(total) { return total }
  }

  none
}

// Returns these totals, and those that they become if the filler is played after them.
fn Totals.with_option(self, offer: Offer, start: Frame) -> Totals {
  // Most fillers are ready and have just one length, and take only one pass.
  if offer.ready <= start and offer.filler.shortest == offer.filler.length {
    var next = copy self
    next.add_all(self, offer.filler.length)
    return next
  }

  var next = @plus(offer.filler, offer.wait(start))
  next.add_all(self, 0)
  next
}

// Returns the totals that these become when the filler is played too, after at least `wait` frames.
fn Totals.plus(self, filler: Filler, wait: Frame) -> Totals {
  var sums = Totals { words: List.filled(@words.size, u64(0)) }
  sums.add_all(self, filler.shortest)
  sums.remove_below(frames_after(wait, filler.shortest))

  // Each pass doubles how many of the filler's lengths are covered.
  var covered: Length = 1
  lengths = filler.length - filler.shortest + 1
  while covered < lengths {
    step = min(covered, lengths - covered)
    sums.add_all(copy sums, step)
    covered += step
  }

  sums
}

fn Totals.remove_below(edit self, lowest: Frame) {
  claim @words.size == old @words.size

  for at in 0..min(lowest / 64, @words.size) { @words[at] = 0 }
  if edit @words.get(lowest / 64) is some(word) { word &= ~u64(0) <<% (lowest % 64) }
}

// Adds each of the other set's totals, raised by `frames`.
fn Totals.add_all(edit self, other: Totals, frames: Frame) {
  require other.words.size == @words.size
  claim @words.size == old @words.size

  whole_words = frames / 64
  bits = frames % 64
  var carry = u64(0)
  for to in whole_words..@words.size {
    word = other.words[to - whole_words]
    @words[to] |= (word <<% bits) | carry
    carry = if bits == 0 { 0 } else { word >> (64 - bits) }
  }
}
