// Says which of two fits is the better. Less holding picture always wins, and what counts after
// that depends on what's being chosen. The differences are meant, and each function says why.
//
//   To choose between              Use               Which then looks at
//   two fits that are tried        `improves_on`     any repeat at all, then the lead
//   a new fit and the last plan's  `falls_short_of`  repeats, trailers and the lead, all at once
//   two ends for the filler on air `Outcome.beats`   an exact fit with no repeat, then trailers
//   two whole plans                `Waste`           repeats

must only panic explicitly

import ./gap { Gap }
import ./reel { Reel }
import ../timeline { Frame, MediaId }

// Whether a fit that's tried later should replace the best so far. Trailers don't count, since they
// get what room they can once the fit is chosen. Nor does the number of repeats, since short
// fillers that take their turns would lose to long ones that don't.
pub fn improves_on(gap: Gap, other: Reel, best: Reel) -> Bool {
  // A reel that stops short only because it's so long will be planned again, so only a full one is
  // known to be better.
  if best.refill_by is not none and not other.is_full() { return false }
  if other.total != best.total { return other.total > best.total }

  (repeats_in(gap, other) > 0, lead_in(gap, other))
    < (repeats_in(gap, best) > 0, lead_in(gap, best))
}

// Whether the last plan's fit should be kept. A call that has nothing to do with a gap mustn't make
// it worse in any way, so here a gain in one respect doesn't make up for a loss in another.
pub fn falls_short_of(gap: Gap, chosen: Reel, kept: Reel) -> Bool {
  if chosen.total != kept.total { return chosen.total < kept.total }

  repeats_in(gap, chosen) > repeats_in(gap, kept)
    or trailers_left_out(gap, chosen) > trailers_left_out(gap, kept)
    or lead_in(gap, chosen) > lead_in(gap, kept)
}

// What a fit wastes of its gap. Plans are compared by this alone, since one with an optional item
// has less time for trailers, and shouldn't lose for that.
pub data Waste { holding: Int = 0, repeats: Size = 0 }

pub Waste is Ordered

pub fn waste_in(gap: Gap, chosen: Reel) -> Waste {
  Waste { holding: gap.length() - chosen.total, repeats: repeats_in(gap, chosen) }
}

// How a gap turns out, if the filler on air stops at `end`.
pub data Outcome { end: Frame, waste: Waste, trailers_left_out: Size }

// `gap` is what that filler leaves.
pub fn Outcome.of(gap: Gap, chosen: Reel) -> Outcome {
  Outcome {
    end: gap.start,
    waste: waste_in(gap, chosen),
    trailers_left_out: trailers_left_out(gap, chosen),
  }
}

// The filler on air is moved only for what viewers would notice, so the lead doesn't count, and
// repeats do only if there would be none. If there's to be a holding picture either way, it doesn't
// stop short for it.
pub fn Outcome.beats(self, other: Outcome) -> Bool { @rank() < other.rank() }

fn Outcome.rank(self) -> (Int, Bool, Size, Int) {
  plays_until = if @waste.holding > 0 { @end } else { 0 }
  (@waste.holding, not @is_exact_without_repeats(), @trailers_left_out, -plays_until)
}

// In a gap that the last plan had too, an end also mustn't add a repeat for no less holding
// picture, for the same reason as in `falls_short_of`.
pub fn Outcome.wastes_more_than(self, other: Outcome) -> Bool { @waste > other.waste }

pub fn Outcome.is_exact_without_repeats(self) -> Bool { @waste == Waste {} }

// Returns how many of the reel's showings are of a filler that will have aired in the gap already.
pub fn repeats_in(gap: Gap, chosen: Reel) -> Size {
  shown = Set.of(chosen.showings.map(showing => showing.filler.media))
  max(chosen.showings.size - shown.count(media => not gap.turns.has_aired(media)), 0)
}

// Returns how many trailers would neither have aired in the gap, nor be in this reel for it.
fn trailers_left_out(gap: Gap, chosen: Reel) -> Size {
  if not gap.has_trailers() { return 0 }

  shown = Set.of(chosen.showings.map(showing => showing.filler.media))
  gap.pool.offers.count(offer => {
    media = offer.filler.media
    offer.filler.is_trailer and not shown.has(media) and not gap.turns.has_aired(media)
  })
}

// How far some fillers get ahead of others in a reel, when they should all take turns.
pub data Lead {
  // The turns that plain fillers have missed, by the time that a trailer last comes round.
  of_trailers: i128,

  // The same, for any filler and any other.
  of_any: i128,

  // A filler has its turn in one round after another has had its own in a later one.
  is_out_of_order: Bool,
}

Lead is Ordered

pub fn lead_in(gap: Gap, chosen: Reel) -> Lead {
  var is_out_of_order = false, turns = Map<MediaId, Size>(), last: Size = 0, last_trailer: Size = 0
  for showing in chosen.showings {
    media = showing.filler.media
    edit round = turns.get_or_insert(media, gap.turns.had_by(media))
    if round < last { is_out_of_order = true }
    if showing.filler.is_trailer { last_trailer = max(last_trailer, round) }
    last = max(last, round)
    round += 1
  }

  counts = gap.usable_fillers().map(filler => {
    (filler.is_trailer, turns.get(filler.media) else gap.turns.had_by(filler.media))
  })

  Lead {
    of_trailers: counts.sum(
      ((is_trailer, had)) => i128(if is_trailer { 0 } else { max(last_trailer - had, 0) })
    ),
    of_any: counts.sum(((_, had)) => i128(max(last - had, 0))),
    is_out_of_order,
  }
}
