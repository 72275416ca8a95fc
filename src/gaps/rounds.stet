// In a gap that needs repeats, the fillers air in *rounds*, and each has one turn in each round.

part of gap

// Returns the gap with its fillers in the order of the present round, with the trailers favored or
// not.
pub fn Gap.in_rounds(self, is_favoring: Bool = true) -> Gap {
  claim are_among(result.pool.offers, @pool.offers)

  var offers = @pool.offers.map(offer => {
    media = offer.filler.media
    Offer {
      ..offer,
      is_favored: is_favoring and offer.filler.is_trailer,
      turns: @turns.had_by(media),
      has_aired: @turns.has_aired(media),
    }
  })

  offers.sort_by_int(offer => 2 * offer.turns + if offer.is_favored { 0 } else { 1 })
  Gap { ..self, pool: Pool { ..@pool, offers } }
}

// Returns how many of the reel's showings are of a filler that will have aired in the gap already.
pub fn Gap.repeats_in(self, chosen: Reel) -> Size {
  shown = Set.of(chosen.showings.map(showing => showing.filler.media))
  max(chosen.showings.size - shown.count(media => not @turns.has_aired(media)), 0)
}

// How far a reel strays from the rounds.
pub data Lead {
  // The turns that plain fillers have missed, by the time that a trailer last comes round.
  of_trailers: i128,

  // The same, for any filler and any other.
  of_any: i128,

  // A filler has its turn in one round after another has had its own in a later one.
  is_out_of_order: Bool,
}

pub Lead is Ordered

pub fn Gap.lead_in(self, chosen: Reel) -> Lead {
  var is_out_of_order = false, turns = Map<MediaId, Size>(), last: Size = 0, last_trailer: Size = 0
  for showing in chosen.showings {
    media = showing.filler.media
    edit round = turns.get_or_insert(media, @turns.had_by(media))
    if round < last { is_out_of_order = true }
    if showing.filler.is_trailer { last_trailer = max(last_trailer, round) }
    last = max(last, round)
    round += 1
  }

  offers = @offers_within(chosen.deadline - chosen.start)
  counts = offers.map(offer => (offer.is_favored, turns.get(offer.filler.media) else offer.turns))
  Lead {
    of_trailers: counts.sum(
      ((is_favored, had)) => i128(if is_favored { 0 } else { max(last_trailer - had, 0) })
    ),
    of_any: counts.sum(((_, had)) => i128(max(last - had, 0))),
    is_out_of_order,
  }
}

// Returns the fillers that aren't too long for the gap.
pub fn Gap.offers_within(self, gap: Int) -> List<Offer> {
  @pool.offers.filter(offer => offer.filler.shortest <= gap)
}

// Returns a reel of the whole rounds that fit, but for the last if `keeps_last` is false.
fn Gap.whole_rounds(self, start: Frame, deadline: Frame, keeps_last: Bool = true) -> Reel {
  proved require start <= deadline
  claim (result.start, result.deadline) == (start, deadline) and result.draws_on(@pool.offers)

  offers = @offers_within(deadline - start)
  var round: Frame = 0, rest_of_round: Frame = 0
  for offer in offers {
    round = frames_after(round, offer.filler.length)
    if offer.turns == offers[0].turns {
      rest_of_round = frames_after(rest_of_round, offer.filler.length)
    }
  }

  var chosen = Reel(offers, @pool.pause, start, deadline)
  end = if keeps_last { deadline } else { deadline - round }
  beyond = end - start - rest_of_round
  if round > 0 and beyond >= 0 { chosen.take_turns_until(end - beyond % round) }

  chosen
}

// Returns a fit in which a search picks the fillers that have a turn in the last round.
fn Gap.with_last_round_searched(self, start: Frame, deadline: Frame) -> Reel? {
  proved require start <= deadline
  claim if result is some(chosen) {
    (chosen.start, chosen.deadline) == (start, deadline) and chosen.draws_on(@pool.offers)
  }

  whole = @whole_rounds(start, deadline)

  // The first round has been searched already.
  if whole.showings.is_empty() and @turns.is_empty() { return none }

  // The filler that ends the whole rounds needn't be pausing, once they're all arranged.
  frames = fillers.choose(whole.offers, deadline - whole.end(), start: end_of_time)
  @arranged(
    @parts_of(whole) + as_parts(whole.offers, frames),
    whole.showings.first()?.start else start,
    whole,
  )
}
