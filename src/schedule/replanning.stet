// Makes a new plan, from what each item asks for and the fillers that are on offer.

part of schedule

// The planner usually runs once. Three things can only be seen in a finished plan, and each takes
// another run where it comes up: a late program that would be over before it's ready, a holding
// picture that wasn't foreseen, and a dropped item that spoils a gap by coming back.
pub fn Schedule.replan(edit self, cues: Cues) {
  proved require @follows_take()
  claim identical(@pending_take, old @pending_take)
  claim identical(@order, old @order) and @now() == old @now()
  claim @keeps_rules()
  claim identical(@readiness, Readiness { cues, prepared_by: @prepared_by() })

  @joins = @find_joins(cues)
  @expiries = @find_expiries()
  @readiness = proof_only(Readiness { cues, prepared_by: @prepared_by() })
  requests = [@airing_request()] + @requests(@order.upcoming, cues)
  var situation = Situation {
    now: @now(),
    requests: @skip_missed(requests),
    pool: @pool(cues),
    playing: @playing_filler(),
    expiries: @expiries,
    turns: @turns,
    last_fits: @fits,
    take_at: @pending_take?.at,
    horizon: @horizon(),
    holding_from: if @plan.slots[0].source is :holding { @now() } else { end_of_time },
  }

  var plan = planner.plan(situation)

  // An optional item that isn't ready may have been dropped to avoid a holding picture that has
  // come up all the same. Then it may as well be waited for.
  if @unforeseen_holding(situation, plan.timeline) is some(frame) {
    situation.holding_from = frame
    plan = planner.plan(situation)
  }

  // A dropped optional item may have come back only because there was a call. That mustn't make a
  // gap worse that would otherwise be unchanged, so the plan is compared with one that leaves it
  // out.
  if @holding_back(situation.requests, plan.timeline) is some(fewer) {
    held = Situation { ..copy situation, requests: fewer }
    other = planner.plan(held)
    if keeping.loses_by(plan.fits, other.fits) { (situation, plan) = (held, other) }
  }

  (@plan, @refill_by, @fits) = (plan.timeline, plan.refill_by, plan.fits)
  if @pending_take is none { @planned_end = @airing_until() }

  proof trailers_carry_over(self, situation.requests)
  proof fillers_carry_over(self, situation.requests, situation.playing_source())
  proof failures_carry_over(self, situation.requests)
  proof ends_carry_over(self, situation.requests)
  proof order_carries_over(self, situation.requests)
  proof programs_carry_over(self, situation.requests)
}

// Returns the frame at which the plan has the holding picture, if that's sooner than was supposed,
// and some sources may not be ready by then.
fn Schedule.unforeseen_holding(self, situation: Situation, plan: Timeline) -> Frame? {
  holding = try plan.slots.first_where(slot => slot.source is :holding)
  if holding.start < min(situation.holding_from, @prepared_by()) { holding.start } else { none }
}

// An item that's on air asks for what's left of its time.
fn Schedule.airing_request(self) -> Request {
  claim result.fixed_start is none and if result.source is :item(id) { @order.past.has(id) }

  airing = @airing else return Request { source: :holding, need: sharing.nothing }
  entry = airing.entry else return Request { source: airing.source, need: sharing.nothing }
  need = if @faults.has_failed(entry.media) or @is_stale_on_air(entry.promotes) {
    sharing.nothing
  } else {
    entry.need(@now() - airing.since, @timing.notice)
  }

  Request { source: airing.source, need, until: entry.until() }
}

// Returns a request for each of these entries, which are the first ones in the order.
fn Schedule.requests(self, entries: [Entry], cues: Cues) -> List<Request> {
  claim result.size == entries.size
    and every j in 0..entries.size { @is_request_for(result[j], entries, j) }

  claim every request in result { request.ready == cues.ready(request.source, @prepared_by()) }

  var requests = List<Request>(), staleness = Staleness(@order, @now())
  requests.reserve(entries.size)
  for i, entry in entries {
    invariant requests.size == i and every j in 0..i {
      staleness.is_stale(entries[j].id) and @is_request_for(requests[j], entries, j)
    }

    invariant every program: ItemId {
      staleness.is_stale(program) or rules.is_still_to_come(@order, program)
    }

    is_stale = staleness.pass(entry)
    requests.push(Request {
      source: :item(entry.id),
      need: if is_stale or @faults.has_failed(entry.media) {
        sharing.nothing
      } else {
        entry.need(0, @timing.notice)
      },
      fixed_start: entry.fixed_start,
      ready: cues.ready(:item(entry.id), @prepared_by()),
      until: entry.until(),
    })
  }

  requests
}

// The filler on air keeps the lengths that it began with. It's favored only if it's a trailer now,
// but goes stale by the program that it began with too.
fn Schedule.playing_filler(self) -> Playing? {
  airing = try @airing
  :filler(media) = airing.source else return none
  Listing { length, shortest, promotes: began_with } = try airing.listing
  promotes = @rotation.promotes.get(media)
  if @is_stale_on_air(began_with) or @is_stale_on_air(promotes) or @faults.has_failed(media) {
    return none
  }

  filler = Filler { media, length, shortest, is_trailer: promotes is not none }
  Playing { filler, since: airing.since, planned_end: @planned_end }
}

fn Schedule.pool(self, cues: Cues) -> Pool {
  working = @rotation.fillers.filter(filler => not @faults.has_failed(filler.media))
  offers = working.map(filler => {
    prepared = cues.ready(:filler(filler.media), @prepared_by())
    Offer { filler, ready: max(prepared, @pause_end(filler.media)) }
  })

  Pool { offers, prepared_by: @prepared_by(), pause: @filler_pause() }
}
