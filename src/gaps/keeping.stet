// Every call fits each gap afresh, and a fit can be lucky or not. So the last plan's fit is kept
// unless the new one is as good, as long as nothing has happened to that gap or to one before it.

part of gaps

// What a plan chose for a gap, and the fillers that it had to choose from.
pub type Gap {
  start: Frame,
  deadline: Frame,
  showings: List<Showing> = [],
  choice: List<Filler>,

  // Its frames of holding picture and its repeats, and whether the plan before had the same gap.
  flaws: (Int, Size) = (0, 0),
  is_unchanged: Bool = false,
}

// Returns the frame from which it's free, once the fillers that have begun by `now` are over.
fn Gap.resumes_at(self, now: Frame) -> Frame {
  max(max(@start, now), @showings.last_where(showing => showing.start < now)?.end else 0)
}

// Returns the reel to use for the next gap, which is this new one or the last plan's.
fn Pool.no_worse_than_before(edit self, take chosen: Reel, now: Frame) -> Reel {
  claim identical(@offers, old @offers) and identical(@expiries, old @expiries)
  claim (result.start, result.deadline) == (chosen.start, chosen.deadline)
  claim if chosen.draws_on(@offers) { result.draws_on(@offers) }

  // A gap that the last plan's fit still suits gets no more holding picture.
  claim if (old self).earlier_fit(now, chosen.start, chosen.deadline) is some(kept) {
    result.total >= kept.total
  }

  if chosen.start == chosen.deadline { return chosen }

  var best = chosen, choice = @choice_for(best.deadline - best.start)
  earlier = @earlier_fit(now, best.start, best.deadline)
  if earlier is some(kept) {
    if @earlier.pop() is some(gap) { choice = gap.choice }
    if kept.showings != best.showings and @is_worse(best, kept) { best = kept }
  } else {
    @earlier.clear()
  }

  // A gap that's too long to plan to its end has no fit yet.
  showings = if best.refill_by is none { best.showings } else { [] }
  @gaps.push(Frozen.of(Gap {
    start: best.start,
    deadline: best.deadline,
    showings,
    choice,
    flaws: (best.deadline - best.start - best.total, @repeats_in(best)),
    is_unchanged: earlier is not none,
  }))

  best
}

fn Pool.choice_for(self, gap: Int) -> List<Filler> {
  @offers_within(gap).map(offer => offer.filler)
}

// Returns what's left of the last plan's fit, if that was for the same gap, it can still be played,
// and there's no new filler to choose.
fn Pool.earlier_fit(self, now: Frame, start: Frame, deadline: Frame) -> Reel? {
  proved require start <= deadline
  claim if result is some(kept) {
    (kept.start, kept.deadline) == (start, deadline) and kept.draws_on(@offers)
  }

  gap = try @earlier.last()
  if (gap.resumes_at(now), gap.deadline) != (start, deadline) { return none }

  known = Set.of(gap.choice)
  if not @choice_for(deadline - start).all(filler => known.has(filler)) { return none }

  var kept = Reel(@offers, @pause, start, deadline)
  if kept.play_all(gap.showings.filter(showing => showing.start >= now)) { kept } else { none }
}

// The filler on air has been given another end, so the last plan's fit no longer follows it.
fn Pool.forget_earlier_fit(edit self, end: Frame) {
  if @earlier.pop() is some(was) and end < was.deadline {
    @earlier.push(Frozen.of(Gap { start: end, deadline: was.deadline, choice: was.choice }))
  }
}

fn Pool.is_worse(self, chosen: Reel, kept: Reel) -> Bool {
  if @spoils_later_gap(chosen) { return true }
  if chosen.total != kept.total { return chosen.total < kept.total }

  fair = @in_rounds()
  @repeats_in(chosen) > @repeats_in(kept)
    or @trailers_left_out(chosen) > @trailers_left_out(kept)
    or fair.lead_in(chosen) > fair.lead_in(kept)
}

// One of its fillers would still be pausing when the last plan has it in a later gap.
fn Pool.spoils_later_gap(self, chosen: Reel) -> Bool {
  @earlier.any(gap => {
    gap.start < chosen.deadline + @pause and chosen.showings.any(showing => {
      showing.end + @pause > gap.start and gap.showings.any(later => {
        later.filler.media == showing.filler.media and later.start < showing.end + @pause
      })
    })
  })
}

// Returns a plan's gaps that have time left to fill, as `Pool.earlier` has them.
pub fn still_open(gaps: [Frozen<Gap>], now: Frame) -> List<Frozen<Gap>> {
  gaps.filter(gap => gap.resumes_at(now) < gap.deadline).reversed()
}

// Some gap that the last plan had too is filled worse in `others` than in `kept`.
pub fn loses_by(others: [Frozen<Gap>], kept: [Frozen<Gap>]) -> Bool {
  flaws = Map.of(others, gap => (gap.deadline, gap.flaws))
  kept.any(gap => {
    gap.is_unchanged and flaws.get(gap.deadline) is some(theirs) and theirs > gap.flaws
  })
}
