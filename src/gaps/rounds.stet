// In a gap that needs repeats, the fillers air in *rounds*, and each has one turn in each round.

part of gap

// Returns the gap with its fillers in the order of the present round, with the trailers favored or
// not.
fn Gap.in_rounds(self, is_favoring: Bool = true) -> Gap {
  claim are_among(result.pool.offers, @pool.offers)

  var offers = @pool.offers.map(offer => {
    media = offer.filler.media
    Offer {
      ..offer,
      is_favored: is_favoring and offer.filler.is_trailer,
      turns: @turns.had_by(media),
      has_aired: @turns.has_aired(media),
    }
  })

  offers.sort_by_int(offer => 2 * offer.turns + if offer.is_favored { 0 } else { 1 })
  Gap { ..self, pool: Pool { ..@pool, offers } }
}

// Returns the fillers that aren't too long for the gap.
fn Gap.offers_within(self, gap: Int) -> List<Offer> {
  @pool.offers.filter(offer => offer.filler.shortest <= gap)
}

// Returns a reel of the whole rounds that fit, but for the last if `keeps_last` is false.
fn Gap.whole_rounds(self, start: Frame, deadline: Frame, keeps_last: Bool = true) -> Reel {
  proved require start <= deadline
  claim (result.start, result.deadline) == (start, deadline) and result.draws_on(@pool.offers)

  offers = @offers_within(deadline - start)
  var round: Frame = 0, rest_of_round: Frame = 0
  for offer in offers {
    round = frames_after(round, offer.filler.length)
    if offer.turns == offers[0].turns {
      rest_of_round = frames_after(rest_of_round, offer.filler.length)
    }
  }

  var chosen = Reel(offers, @pool.pause, start, deadline)
  end = if keeps_last { deadline } else { deadline - round }
  beyond = end - start - rest_of_round
  if round > 0 and beyond >= 0 { chosen.take_turns_until(end - beyond % round) }

  chosen
}

// Returns a fit in which a search picks the fillers that have a turn in the last round.
fn Gap.with_last_round_searched(self, start: Frame, deadline: Frame) -> Reel? {
  proved require start <= deadline
  claim if result is some(chosen) {
    (chosen.start, chosen.deadline) == (start, deadline) and chosen.draws_on(@pool.offers)
  }

  whole = @whole_rounds(start, deadline)

  // The first round has been searched already.
  if whole.showings.is_empty() and @turns.is_empty() { return none }

  // The filler that ends the whole rounds needn't be pausing, once they're all arranged.
  frames = fillers.choose(whole.offers, deadline - whole.end(), start: end_of_time)
  @arranged(
    @parts_of(whole) + as_parts(whole.offers, frames),
    whole.showings.first()?.start else start,
    whole,
  )
}
