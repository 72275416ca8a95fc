// In a gap that needs repeats, the fillers air in *rounds*, and each has one turn in each round.

part of gaps

// How far a reel strays from that. Each lead is the turns that fillers have missed by the time that
// another one comes round for the last time.
data Lead { of_trailers: Int, of_any: Int }

Lead is Ordered

fn Pool.lead_in(self, chosen: Reel) -> Lead {
  var counts = Map<MediaId, Int>()
  for showing in chosen.showings { counts.increment(showing.filler.media) }

  offers = @offers_within(chosen.deadline - chosen.start)
  turns = offers.map(offer => offer.turns + (counts.get(offer.filler.media) else 0))
  var last = 0, last_trailer = 0
  for i, offer in offers {
    if not counts.has(offer.filler.media) { continue }

    last = max(last, turns[i] - 1)
    if offer.is_favored { last_trailer = max(last_trailer, turns[i] - 1) }
  }

  var lead = Lead { of_trailers: 0, of_any: 0 }
  for i, offer in offers {
    lead.of_any += max(last - turns[i], 0)
    if not offer.is_favored { lead.of_trailers += max(last_trailer - turns[i], 0) }
  }

  lead
}

// Returns the fillers that aren't too long for the gap.
fn Pool.offers_within(self, gap: Int) -> List<Offer> {
  @offers.filter(offer => offer.filler.shortest <= gap)
}

// Returns a reel of all the whole rounds that fit.
fn Pool.whole_rounds(self, start: Frame, deadline: Frame) -> Reel {
  proved require start <= deadline
  claim (result.start, result.deadline) == (start, deadline) and result.draws_on(@offers)

  offers = @offers_within(deadline - start)
  var round: Frame = 0
  for offer in offers { round = frames_after(round, offer.filler.length) }

  var chosen = Reel(offers, @rest, start, deadline)
  if round > 0 {
    chosen.take_turns_until(deadline - (deadline - start) % round)
  }

  chosen
}

// Returns a fit in which a search picks the fillers that have a turn in the last round.
fn Pool.with_last_round_searched(self, start: Frame, deadline: Frame) -> Reel? {
  proved require start <= deadline
  claim if result is some(chosen) {
    (chosen.start, chosen.deadline) == (start, deadline) and chosen.draws_on(@offers)
  }

  whole = @whole_rounds(start, deadline)
  opening = try whole.showings.first()?.start

  // The filler that ends the whole rounds needn't be resting, once they're all arranged.
  frames = fillers.choose(whole.offers, deadline - whole.end(), start: end_of_time)
  @arranged(@parts_of(whole) + as_parts(whole.offers, frames), opening, whole)
}
