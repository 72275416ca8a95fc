// Finds the totals that fillers can make when they repeat as often as they like, though never twice
// in a row.

part of fillers

// For each filler, the totals of the runs that could follow it.
pub type Runs { after: Map<MediaId, Totals> }

pub fn Runs.new(offers: [Offer], highest: Frame) -> Runs {
  proved require highest <= longest_search

  var lanes = offers.map(offer => Lane { filler: offer.filler, after: Totals.just_zero(highest) })
  is_short = offers.any(offer => offer.filler.shortest < 64)

  // A run is made from shorter ones, so each word of totals follows from the words before it, and
  // from itself if a filler is short.
  for at in 0..highest / 64 + 1 {
    while settle(edit lanes, at) and is_short {}

    for edit lane in lanes { lane.move_past(at) }
  }

  var after = Map<MediaId, Totals>()
  for lane in take lanes { after[lane.filler.media] = take lane.after }
  Runs { after }
}

// Returns the most frames for which this filler can open a run of just this total.
pub fn Runs.opening(self, filler: Filler, total: Frame) -> Length? {
  longest_part(Offer { filler }, 0, total, try @after.get(filler.media))
}

// Returns the lowest total in this range for which one of these fillers can open a run.
pub fn Runs.first_total(self, openers: [Offer], least: Frame, most: Frame) -> Frame? {
  claim if result is some(total) { least <= total <= most }

  for total in least..=most {
    if openers.any(offer => @opening(offer.filler, total) is not none) { return total }
  }

  none
}

// One filler's part in the search, as it goes through the totals 64 at a time.
type Lane {
  filler: Filler,
  after: Totals,

  // In the present word, the totals of the runs that open with this filler.
  opening: u64 = 0,

  // The totals below this are known to be such runs, from the earlier words.
  stretches_to: Frame = 0,
}

// Works out one word of each filler's totals, and returns whether that found any new ones.
fn settle(edit lanes: List<Lane>, at: Size) -> Bool {
  var once = u64(0), twice = u64(0), is_new = false
  for edit lane in lanes {
    opening = lane.openings(at)
    if opening != lane.opening { is_new = true }
    lane.opening = opening
    twice |= once & opening
    once |= opening
  }

  for edit lane in lanes {
    if edit lane.after.words.get(at) is some(word) { word |= twice | (once & ~lane.opening) }
  }

  is_new
}

// Returns one word of the totals of the runs that open with this filler at its shortest.
fn Lane.shortest_openings(self, at: Size) -> u64 {
  from = at - @filler.shortest / 64
  bits = @filler.shortest % 64
  high = (@after.words.get(from) else 0) <<% bits
  if bits == 0 { high } else { high | ((@after.words.get(from - 1) else 0) >> (64 - bits)) }
}

// Returns the same, at any length that the filler permits.
fn Lane.openings(self, at: Size) -> u64 {
  var word = @shortest_openings(at), covered = 1
  lengths = min(@filler.length - @filler.shortest + 1, 64)
  while covered < lengths {
    step = min(covered, lengths - covered)
    word |= word <<% step
    covered += step
  }

  stretch = @stretches_to - 64 * at
  if stretch >= 64 { ~u64(0) } else if stretch > 0 { word | ~(~u64(0) <<% stretch) } else { word }
}

fn Lane.move_past(edit self, at: Size) {
  proved require at <= longest_search

  @opening = 0
  if @filler.shortest == @filler.length { return }

  word = @shortest_openings(at)
  if word != 0 {
    @stretches_to =
      frames_after(64 * at + 64 - word.leading_zeros(), @filler.length - @filler.shortest)
  }
}
