// Every call fits each gap afresh, and a fit can be lucky or not. So the last plan's fit is kept
// unless the new one is as good, as long as nothing has happened to that gap or to one before it.

must only panic explicitly

import ./fillers { Filler }
import ./gap { Gap }
import ./ranking { Waste }
import ./reel { Reel, Showing }
import ../timeline { Frame }

// What a plan chose for a gap, and the fillers that it had to choose from.
pub type Fit {
  start: Frame,
  deadline: Frame,
  showings: List<Showing> = [],
  choice: List<Filler>,
  waste: Waste = Waste {},

  // The plan before had the same gap.
  is_unchanged: Bool = false,
}

// Returns the frame from which it's free, once the fillers that have begun by `now` are over.
fn Fit.resumes_at(self, now: Frame) -> Frame {
  max(max(@start, now), @showings.last_where(showing => showing.start < now)?.end else 0)
}

// The last plan's fits for the gaps that the new plan has yet to fill, with the next one last.
pub type LastPlan { now: Frame, fits: List<Frozen<Fit>> }

pub fn LastPlan.new(now: Frame, fits: [Frozen<Fit>]) -> LastPlan {
  LastPlan { now, fits: fits.filter(fit => fit.resumes_at(now) < fit.deadline).reversed() }
}

// Returns the reel to use for the next gap, which is this new one or the last plan's, and the
// record of that for the next plan.
pub fn LastPlan.settle(edit self, gap: Gap, take chosen: Reel) -> (Reel, Fit) {
  proved require gap.is_fitted_by(chosen)
  claim gap.is_fitted_by(result.0)

  // A gap that the last plan's fit still suits gets no more holding picture.
  claim if (old self).fit_for(gap) is some(kept) { result.0.total >= kept.total }

  // Once a gap has changed, so has whose turn it is in all the later ones.
  earlier = @fit_for(gap)
  if earlier is none { @fits.clear() }
  was = @fits.pop()

  var best = chosen
  if earlier is some(kept)
      and kept.showings != best.showings
      and (@has_later_fit_spoiled_by(best, gap.pool.pause)
        or ranking.falls_short_of(gap, best, kept)) {
    best = kept
  }

  fit = Fit {
    start: gap.start,
    deadline: gap.deadline,

    // A gap that's too long to plan to its end has no fit yet.
    showings: if best.refill_by is none { best.showings } else { [] },
    choice: if was is some(same) { same.choice } else { gap.usable_fillers() },
    waste: ranking.waste_in(gap, best),
    is_unchanged: earlier is not none,
  }

  (best, fit)
}

// Returns what's left of the last plan's fit, if that was for the same gap, it can still be played,
// and there's no new filler to choose.
pub fn LastPlan.fit_for(self, gap: Gap) -> Reel? {
  claim if result is some(kept) { gap.is_fitted_by(kept) }

  fit = try @fits.last()
  if (fit.resumes_at(@now), fit.deadline) != (gap.start, gap.deadline) { return none }

  known = Set.of(fit.choice)
  if not gap.usable_fillers().all(filler => known.has(filler)) { return none }

  var kept = gap.empty_reel(gap.queue(:by_age))
  if kept.play_all(fit.showings.filter(showing => showing.start >= @now)) { kept } else { none }
}

// The filler on air has been given another end, so the last plan's fit no longer follows it.
pub fn LastPlan.forget_fit(edit self, end: Frame) {
  if @fits.pop() is some(was) and end < was.deadline {
    @fits.push(Frozen.of(Fit { start: end, deadline: was.deadline, choice: was.choice }))
  }
}

// One of the reel's fillers would still be pausing when the last plan has it in a later gap.
fn LastPlan.has_later_fit_spoiled_by(self, chosen: Reel, pause: Frame) -> Bool {
  @fits.any(fit => {
    fit.start < chosen.deadline + pause and chosen.showings.any(showing => {
      showing.end + pause > fit.start and fit.showings.any(later => {
        later.filler.media == showing.filler.media and later.start < showing.end + pause
      })
    })
  })
}

// Some gap that the last plan had too is filled worse in `others` than in `kept`.
pub fn loses_by(others: [Frozen<Fit>], kept: [Frozen<Fit>]) -> Bool {
  waste = Map.of(others, fit => (fit.deadline, fit.waste))
  kept.any(fit => {
    fit.is_unchanged and waste.get(fit.deadline) is some(theirs) and theirs > fit.waste
  })
}
