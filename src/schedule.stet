// The running order, what's on air, and the plan that follows from them.

must only panic explicitly

part joining, promoting, replanning, returning, taking

import ./cues { Cues, Switch }
import ./edits { Change, Terms }
import ./faults { Faults }
import ./gaps/fillers { Filler, Offer }
import ./gaps
import ./gaps/keeping { Fit }
import ./gaps/opening { Playing }
import ./gaps/pool { Pool }
import ./items { Ending, Entry }
import ./order { Order }
import ./planner { Request, Situation }
import ./refusal { Refusal }
import ./rotation { Rotation, Turns }
import ./rules
import ./sharing
import ./timeline {
  Frame, ItemId, Length, MediaId, Slot, Source, Timeline, end_of_time, frames_after,
}

pub data Timing { preroll: Frame, notice: Frame, horizon: Frame }

pub type Reason = no_time | failed_media | stale_trailer

// An item that the plan drops or shortens. `frames` is how many it gets, with those that have
// aired.
pub data Loss { id: ItemId, frames: Frame, reason: Reason }

// The source of the last frame that aired, with an item's entry or a filler's lengths. Even if the
// plan leaves it now, a report can keep it on air until the current frame has gone out.
data Airing {
  source: Source,
  since: Frame,
  entry: Entry? = none,
  filler: Filler? = none,

  // The program that the filler was a trailer for when it began.
  promotes: ItemId? = none,
}

// An edit to anything but the clock leaves the plan out of date, until `replan` is called.
pub type Schedule {
  pub readonly timing: Timing,

  // The order that the plan follows. It differs from `booked()` only while a take is pending.
  pub readonly order: Order,
  pending_take: Take? = none,
  pub readonly plan: Timeline,
  rotation: Rotation,
  pub readonly faults: Faults = Faults(),
  airing: Airing? = none,

  // The frame at which the plan leaves what's on air, or would but for a pending take.
  planned_end: Frame = 0,

  // The optional items that were dropped when an item last missed its turn.
  dropped: List<Entry> = [],

  // What the plan chose for each gap. The next plan keeps that where the gap is unchanged and its
  // own fit would be worse.
  fits: List<Frozen<Fit>> = [],

  // The fillers that have aired since the last item or fixed start.
  turns: Turns = Turns(),

  // The fillers that have just left the air, and the frame from which each may be played again.
  pause_ends: Map<MediaId, Frame> = Map(),

  // The frame by which each filler that's a trailer has to be over.
  expiries: Map<MediaId, Frame> = Map(),

  // The plan doesn't fill a very long gap to its end, and has to be reworked by this frame.
  refill_by: Frame = end_of_time,

  // The late programs, waiting or on air, and the frame at which viewers can join each.
  joins: Map<ItemId, Frame> = Map(),

  // If viewers got the holding picture in the last frame, this is when it came up.
  holding_since: Frame? = none,
}
  claim @plan.slots.size > 0 and @plan.end == end_of_time
  claim order.starts_from(@order.upcoming, @plan.start)
  claim if @airing is some(airing) {
    airing.since <= @plan.start and if airing.source is :item(id) { @order.past.has(id) }
  }

  claim if @pending_take is some(pending) {
    order.starts_from(pending.booked.upcoming, @plan.start)
      and if @airing?.source is some(:item(id)) { pending.booked.past.has(id) }
  }

  // So a take that lapses leaves no rest.
  claim if @pending_take is some(pending) and pending.rest is some(id) {
    pending.booked.past.has(id) or any entry in pending.booked.upcoming {
      entry.id == id and entry.is_rest and entry.length == 0
    }
  }

  claim if @airing is some(airing) and airing.filler is some(filler) {
    airing.source == :filler(filler.media)
  }

  claim if @airing is some(airing) {
    if airing.entry is some(entry) {
      airing.source == :item(entry.id) and items.is_checked(entry)
    } else {
      airing.source is not :item(_)
    }
  }

pub fn Schedule.new(timing: Timing, now: Frame, started: [ItemId]) -> Schedule {
  proved require now < end_of_time

  var plan = Timeline(now)
  plan.hold_until(end_of_time)
  Schedule { timing, order: Order(started), plan, rotation: Rotation.empty() }
}

// The first frame that hasn't aired.
pub fn Schedule.now(self) -> Frame { @plan.start }

// The frame by which a source is ready, if it's asked for now.
pub fn Schedule.prepared_by(self) -> Frame { frames_after(@now(), @timing.preroll) }

fn Schedule.horizon(self) -> Frame { frames_after(@now(), @timing.horizon) }

pub fn Schedule.append(edit self, entries: [Entry]) fails Refusal {
  proved require every entry in entries { items.is_checked(entry) }

  @booked().append(entries, @prepared_by())
}

// Returns the items that it has given new media.
pub fn Schedule.amend(edit self, changes: [Change]) -> List<ItemId> fails Refusal {
  claim if fails { identical(self, old self) }

  media = Map.of(@order.upcoming, entry => (entry.id, entry.media))
  terms = Terms {
    earliest: @prepared_by(),
    on_air: @airing?.entry?.id,
    ended: @order.ended_early(@now()),
  }

  @booked().amend(changes, terms)

  renewed =
    @booked().upcoming.filter(entry => media.get(entry.id) is some(was) and was != entry.media)
  renewed.map(entry => entry.id)
}

pub fn Schedule.set_fixed_start(edit self, id: ItemId, start: Frame?) fails Refusal {
  proved require start != some(end_of_time)
  claim if fails { identical(self, old self) }

  if @is_airing(:item(id)) { fail :already_started(id) }
  at = @upcoming_position(id)
  @booked().set_fixed_start(at, start, @prepared_by())
}

pub fn Schedule.set_fillers(edit self, take rotation: Rotation) { @rotation = rotation }

pub fn Schedule.fail_media(edit self, media: MediaId) { @faults.add(media) }

pub fn Schedule.restore_media(edit self, media: MediaId) { @faults.restore(media, @prepared_by()) }

// Takes the length that a live program is now expected to have.
pub fn Schedule.expect_live(edit self, id: ItemId, length: Length) fails Refusal {
  claim if fails { identical(self, old self) }

  _ = @live_since(id)
  @set_length(id, length, :expected)
}

// Takes the frame before which a live program ends. What has aired since then can't be helped.
pub fn Schedule.end_live(edit self, id: ItemId, end: Frame) fails Refusal {
  claim if fails { identical(self, old self) }

  since = @live_since(id)
  is_rest = @booked().upcoming.any(entry => entry.id == id and entry.is_rest)
  if since is none and not is_rest and end > @now() { fail :not_on_air(id) }

  until = max(end, @now())
  @set_length(id, until - (since else @now()), :reported(until))
}

// Returns when the live program went on air, or none if it's still to come.
fn Schedule.live_since(self, id: ItemId) -> Frame? fails Refusal {
  if @airing is some(airing) and airing.entry is some(entry) and entry.id == id {
    if entry.ending is :recorded { fail :not_live(id) }
    return airing.since
  }

  entry = if @pending_rest() is some(rest) and rest.id == id {
    rest
  } else {
    @booked().upcoming[@upcoming_position(id)]
  }

  if entry.ending is :recorded { fail :not_live(id) }
  if entry.is_over_by(@now()) { fail :already_over(id) }
  none
}

fn Schedule.upcoming_position(self, id: ItemId) -> Size fails Refusal {
  @booked().position(id)
    else fail if @booked().past.has(id) { Refusal.already_over(id) } else { :unknown_item(id) }
}

fn Schedule.set_length(edit self, id: ItemId, length: Frame, ending: Ending) {
  proved require ending is not :recorded

  if edit @pending_take is some(pending) and pending.rest == id {
    pending.rest_report = Report { length, ending }
  } else if @booked().position(id) is some(at) {
    @booked().set_length(at, length, ending)
  } else if edit @airing is some(airing) and airing.entry is some(entry) {
    airing.entry = Entry { ..entry, length, ending }
    if edit @pending_take is some(pending)
        and pending.rest_report is some(report)
        and report.yields_to(ending, @plan.start) {
      pending.rest_report = none
    }
  }
}

// Lets the plan run up to `target`, and reworks it if a live program overruns, another block
// comes within the horizon, or a very long gap needs more fillers.
pub fn Schedule.advance(edit self, target: Frame, cues: Cues) {
  proved require @now() <= target < end_of_time
  proved require @keeps_rules()
  claim @now() == target and @order.has_moved_on_until(target, old @order)
  claim @pending_take is none or identical(@pending_take, old @pending_take)
  claim @keeps_rules()

  // The daemon has been given the switches up to here. One that it has made can't be taken back.
  settled = min(target, @now() + @timing.notice)

  needs_fillers = @order.upcoming.any(entry => {
    entry.fixed_start is some(start) and @horizon() < start <= target + @timing.horizon
  })

  while @now() < target {
    // No step passes a fixed start that the clock hasn't, and so nor do all of them together.
    invariant @now() <= target and @order.has_moved_on_until(@now(), old @order)

    invariant @pending_take is none or identical(@pending_take, old @pending_take)

    // A plan that isn't reworked stays good as it airs.
    invariant @keeps_rules()

    slot = @plan.slots[0]
    @count_turn(slot.source, min(slot.end, target))
    waiting = @order.upcoming.size
    if not @is_airing(slot.source) { @begin() }
    if @order.upcoming.size < waiting - 1 { @note_dropped() }

    spec begun = @order
    @air_until(min(slot.end, target))

    // This keeps the first invariant.
    proof order.moves_add_up(old @order, begun, @order, slot.start + 1, @now())
    if slot.end > settled and @stretch_live(target) { @replan(cues) }
  }

  if needs_fillers or @refill_by < frames_after(target, @timing.notice) { @replan(cues) }
}

// Notes that the source is about to air, up to `end`.
fn Schedule.count_turn(edit self, source: Source, end: Frame) {
  if source is :item(_) or @order.first_block().1 < end { @turns = Turns() }
  if source is :filler(media) and not @is_airing(source) { @turns.note_aired(media) }
}

// Moves the clock on, within the plan's first slot.
fn Schedule.air_until(edit self, frame: Frame) {
  proved require @now() < frame <= @plan.slots[0].end and frame < end_of_time
  proved require @keeps_rules()
  proved require @is_airing(@plan.slots[0].source)
  claim @now() == frame and @order.has_moved_on_until(frame, old @order)
  claim @has_passed_in_turn(old self, frame)
  claim @keeps_rules()

  is_holding = frame <= @shown_from(@plan.slots[0])
  @holding_since = if is_holding { @holding_since else @now() } else { none }

  @order.pass_fixed_starts(frame)
  proof rules.survive_passing(@plan.slots, old @order, @order, @faults)
  proof rules.programs_survive_passing(@plan.slots, old @order, @order, @faults)
  proof rules.order_survives_passing(@plan.slots, old @order, @order, @airing?.source)
  proof rules.fillers_survive_passing(
    @plan.slots,
    old @order,
    @order,
    @rotation.promotes,
    @airing?.source,
  )
  @plan.skip_to(frame)
  proof rules.programs_survive_airing(old @plan.slots, @plan.slots, @order, @faults, frame)
  proof rules.order_survives_airing(old @plan.slots, @plan.slots, @order, frame)
  proof rules.fillers_survive_airing(
    old @plan.slots,
    @plan.slots,
    @order,
    @rotation.promotes,
    frame,
  )
  proof rules.survive_airing(old @plan.slots, @plan.slots, @order, @faults, frame)
}

// If the live program on air is due to end within the notice of `target`, and no end has been
// reported, it's taken to be overrunning. Returns whether it is.
fn Schedule.stretch_live(edit self, target: Frame) -> Bool {
  airing = @airing else return false
  entry = airing.entry else return false
  length = frames_after(frames_after(target, @timing.notice), 1) - airing.since
  if entry.ending is not :expected or length <= entry.length { return false }

  @airing = Airing { ..airing, entry: Entry { ..entry, length } }
  true
}

// Puts the plan's first slot on air.
fn Schedule.begin(edit self) {
  proved require @keeps_rules() and not @is_airing(@plan.slots[0].source)
  claim identical(@plan, old @plan) and @order.has_moved_on_until(@now() + 1, old @order)
  claim @is_airing(@plan.slots[0].source) and @has_passed_in_turn(old self, @now() + 1)
  claim @airing?.since == @now()
  claim if @airing?.entry is some(entry) { (old @order).upcoming.has(entry) }
  claim @keeps_rules()

  slot = @plan.slots[0]
  if @airing?.source is some(:filler(media)) {
    @pause_ends.retain((_, end) => end > slot.start)
    @pause_ends[media] = frames_after(slot.start, @filler_pause())
  }

  var airing = Airing { source: slot.source, since: slot.start }
  match slot.source {
    :holding => {}
    :item(id) => {
      // So the panic below can't happen.
      prove @order.position(id) is not none
      at = @order.position(id) else panic("a planned item is in the order until it starts")
      airing.entry = @order.upcoming[at]
      @order.pass(at + 1)
      @pending_take = none
    }
    :filler(media) => {
      // Fillers come last in a block, so whatever was dropped from it has now missed its turn.
      @order.pass_block(slot.start)
      airing.filler = @rotation.fillers.first_where(filler => filler.media == media)
      airing.promotes = @rotation.promotes.get(media)
      @rotation.note_aired(media)
    }
  }

  proof rules.survive_passing(@plan.slots, old @order, @order, @faults)
  proof rules.programs_survive_passing(@plan.slots, old @order, @order, @faults)
  proof rules.order_survives_passing(@plan.slots, old @order, @order, @airing?.source)
  proof rules.fillers_survive_passing(
    @plan.slots,
    old @order,
    @order,
    @rotation.promotes,
    @airing?.source,
  )
  (@airing, @planned_end) = (airing, slot.end)
}

pub fn Schedule.replan(edit self, cues: Cues) {
  proved require @follows_take()
  claim identical(@pending_take, old @pending_take)
  claim identical(@order, old @order) and @now() == old @now()
  claim @keeps_rules()

  @joins = @find_joins(cues)
  @expiries = @find_expiries()
  var situation = Situation {
    now: @now(),
    requests: @skip_missed([@airing_request()] + @requests(@order.upcoming, cues)),
    pool: @pool(cues),
    playing: @playing_filler(),
    expiries: @expiries,
    turns: @turns,
    last_fits: @fits,
    take_at: @pending_take?.at,
    horizon: @horizon(),
    holding_from: if @plan.slots[0].source is :holding { @now() } else { end_of_time },
  }

  var plan = planner.plan(situation)

  // An optional item that isn't ready may have been dropped to avoid a holding picture that has
  // come up all the same.
  holding = plan.timeline.slots.first_where(slot => slot.source is :holding)
  holding_from = holding?.start else end_of_time
  if holding_from < min(situation.holding_from, @prepared_by()) {
    situation.holding_from = holding_from
    plan = planner.plan(situation)
  }

  if @holding_back(situation.requests, plan.timeline) is some(requests) {
    held = Situation { ..copy situation, requests }
    other = planner.plan(held)
    if keeping.loses_by(plan.fits, other.fits) { (situation, plan) = (held, other) }
  }

  (@plan, @refill_by, @fits) = (plan.timeline, plan.refill_by, plan.fits)
  if @pending_take is none { @planned_end = @airing_until() }

  proof trailers_carry_over(self, situation.requests)
  proof fillers_carry_over(self, situation.requests, situation.playing_source())
  proof failures_carry_over(self, situation.requests)
  proof ends_carry_over(self, situation.requests)
  proof order_carries_over(self, situation.requests)
  proof programs_carry_over(self, situation.requests)
}

// An item that's on air asks for the rest of its time.
fn Schedule.airing_request(self) -> Request {
  claim result.fixed_start is none and if result.source is :item(id) { @order.past.has(id) }

  airing = @airing else return Request { source: :holding, need: sharing.nothing }
  entry = airing.entry else return Request { source: airing.source, need: sharing.nothing }
  need = if @faults.has_failed(entry.media) or @is_stale_on_air(entry.promotes) {
    sharing.nothing
  } else {
    entry.need(@now() - airing.since, @timing.notice)
  }

  Request { source: airing.source, need, until: entry.until() }
}

fn Schedule.is_stale_on_air(self, promotes: ItemId?) -> Bool {
  promotes is some(id) and (@order.past.has(id) or @order.begun_early().has(id))
}

// Two airings of a filler are kept the notice apart, so that the daemon is never asked to prepare
// both at once.
fn Schedule.filler_pause(self) -> Frame { @timing.notice }

// The first frame at which the filler isn't pausing, if it airs no more until then.
fn Schedule.pause_end(self, media: MediaId) -> Frame {
  if @is_airing(:filler(media)) { return frames_after(@now(), @filler_pause()) }
  @pause_ends.get(media) else 0
}

fn Schedule.playing_filler(self) -> Playing? {
  airing = try @airing
  filler = try airing.filler
  is_stale =
    @is_stale_on_air(airing.promotes) or @is_stale_on_air(@rotation.promotes.get(filler.media))
  if is_stale or @faults.has_failed(filler.media) { return none }

  // It keeps the lengths that it began with, but only the present list can have it favored.
  listed = Filler { ..filler, is_trailer: @rotation.promotes.has(filler.media) }
  Playing { filler: listed, since: airing.since, planned_end: @planned_end }
}

fn Schedule.pool(self, cues: Cues) -> Pool {
  offers = @working_fillers().map(filler => {
    prepared = cues.ready(:filler(filler.media), @prepared_by())
    Offer { filler, ready: max(prepared, @pause_end(filler.media)) }
  })

  Pool { offers, prepared_by: @prepared_by(), pause: @filler_pause() }
}

fn Schedule.working_fillers(self) -> List<Filler> {
  @rotation.fillers.filter(filler => not @faults.has_failed(filler.media))
}

fn Schedule.is_airing(self, source: Source) -> Bool {
  @airing is some(airing) and airing.source == source
}

// The frame at which the plan leaves what's on air.
fn Schedule.airing_until(self) -> Frame {
  if @is_airing(@plan.slots[0].source) { @plan.slots[0].end } else { @now() }
}

// Returns a request for each of these entries, which are the first ones in the order.
fn Schedule.requests(self, entries: [Entry], cues: Cues) -> List<Request> {
  claim result.size == entries.size
    and every j in 0..entries.size { @is_request_for(result[j], entries, j) }

  begun = @order.begun_early()
  var requests = List<Request>(), ahead = Set<ItemId>()
  for i, entry in entries {
    invariant requests.size == i and every j in 0..i {
      ahead.has(entries[j].id) and @is_request_for(requests[j], entries, j)
    }

    ahead.add(entry.id)

    // A trailer is stale if its program has started, ended or had its turn, or will have by then.
    is_stale =
      entry.promotes is some(id) and (begun.has(id) or @order.past.has(id) or ahead.has(id))
    requests.push(Request {
      source: :item(entry.id),
      need: if is_stale or @faults.has_failed(entry.media) {
        sharing.nothing
      } else {
        entry.need(0, @timing.notice)
      },
      fixed_start: entry.fixed_start,
      ready: cues.ready(:item(entry.id), @prepared_by()),
      until: entry.until(),
    })
  }

  requests
}

// Returns the switch to what's on air, and those that are near enough to tell the daemon about.
pub fn Schedule.switches(self) -> List<Switch> {
  var switches = List<Switch>()
  last = @now() + @timing.notice
  for i, slot in @shown_until(last).slots {
    if slot.start > last { break }

    at = if i == 0 and slot.source is :holding {
      @holding_since else slot.start
    } else if i == 0 and @airing is some(airing) and airing.source == slot.source {
      @shown_since(airing)
    } else {
      slot.start
    }

    switches.push(Switch { at, source: slot.source })
  }

  switches
}

// Returns the sources to keep prepared, in case what's on air ends without warning.
pub fn Schedule.standbys(self, cues: Cues) -> List<Source> {
  proved require @follows_running_order()

  // These can differ, since the plan leaves less time, and so less may fit.
  var standbys = @sudden_followers(cues) + @planned_followers()

  // A late program that a take would cut during its wait is still wanted if that take lapses.
  if @pending_take is not none
      and @airing?.entry is some(entry)
      and @is_awaited(entry.id)
      and not @faults.has_failed(entry.media) {
    standbys.push(:item(entry.id))
  }

  if @bridge() is some(filler) { standbys.push(:filler(filler.media)) }
  standbys
}

// Returns the filler to open a sudden gap with. The shortest fits most gaps, and it has to last
// while the others are prepared.
fn Schedule.bridge(self) -> Filler? {
  bridges = @working_fillers().filter(filler => {
    filler.length >= @timing.preroll
      and not @is_airing(:filler(filler.media))
      and @pause_end(filler.media) <= @prepared_by()
      and frames_after(@now(), filler.shortest) <= gaps.expiry(@expiries, filler.media)
  })

  // A trailer wins a tie, if it can close any gap that the other could.
  first = try bridges.min_by(filler => filler.shortest)
  trailer = bridges.first_where(filler => {
    filler.is_trailer and filler.shortest == first.shortest and filler.length >= first.length
  })

  trailer else first
}

// Returns the next item in the plan, and the next program. One that's taken is as good as on air.
fn Schedule.planned_followers(self) -> List<Source> {
  proved require @follows_running_order()

  // This runs at every frame, so it goes through the order just once.
  var followers = List<Source>(), next: Size = 0
  for b, slot in @plan.slots {
    invariant next <= @order.upcoming.size
      and (next == 0
        or any a in 0..b { @plan.slots[a].source == :item(@order.upcoming[next - 1].id) })

    :item(id) = slot.source else continue
    if @is_airing(slot.source) or @is_taken(id) { continue }

    skipped = @order.upcoming[next..].find_where(entry => entry.id == id)

    // So the panic below can't happen.
    prove skipped is not none
    next += 1 + (skipped else panic("the plan keeps the running order"))

    is_program = @order.upcoming[next - 1].is_program
    if followers.is_empty() or is_program { followers.push(slot.source) }
    if is_program { break }
  }

  followers
}

// Returns the item that would follow if what's on air ended now, and the programs that couldn't be
// prepared in time after that. An optional item can't be counted on to last while they are. Nor can
// a pending take be counted on, since it may lapse.
fn Schedule.sudden_followers(self, cues: Cues) -> List<Source> {
  (entries, deadline) = @booked().first_block()
  var block = @requests(entries, cues)
  if @pending_take is some(pending)
      and edit block.first_where(request => request.source == :item(pending.id)) is some(taken) {
    taken.need = sharing.nothing
  }

  prepared = block.map(request => Request { ..request, ready: 0 })
  frames = sharing.share(planner.needs_of(prepared, @now(), deadline), deadline - @now())

  var followers = List<Source>(), covered: Frame = 0
  for i, request in block {
    if frames[i] == 0 { continue }
    if followers.is_empty() or request.need.is_program { followers.push(request.source) }
    if not request.need.is_program { continue }

    covered = frames_after(covered, min(frames[i], entries[i].length))
    if covered >= @timing.preroll { break }
  }

  followers
}

// Returns the items that don't get their whole length, from the one on air onward. If a take gives
// that one a rest, the rest stands in for it.
pub fn Schedule.losses(self, cues: Cues) -> List<Loss> {
  var losses = List<Loss>()
  has_rest = @pending_rest() is some(rest) and rest.length > 0
  if @airing is some(airing) and airing.entry is some(entry) and not has_rest {
    // A late program that's lost during its wait gets no frames.
    frames = max(@airing_until() - @shown_since(airing), 0)
    is_stale = @is_stale_on_air(entry.promotes)
    if @loss(entry, frames, @airing_until(), is_stale) is some(loss) { losses.push(loss) }
  }

  planned = Map.of(@plan.slots, slot => (slot.source, slot))
  var turn = if @is_airing(:holding) { @now() } else { @airing_until() }
  for i, request in @requests(@order.upcoming, cues) {
    slot = planned.get(request.source)
    frames = slot.map(each => each.end - @shown_from(each)) else 0
    turn = slot?.end else request.fixed_start else turn
    end = max(turn, request.ready)
    is_stale = request.need.want == 0
    if @loss(@order.upcoming[i], frames, end, is_stale) is some(loss) { losses.push(loss) }
  }

  losses
}

// `end` is the frame at which the item leaves the air, or if it's dropped, at which it could start.
fn Schedule.loss(self, entry: Entry, frames: Frame, end: Frame, is_stale: Bool) -> Loss? {
  // A live program that's late has lost its opening, even if it's planned to overrun by more.
  is_late = @joins.has(entry.id) and entry.length > 0
  if (frames >= entry.length or entry.is_over_by(end)) and not is_late { return none }

  reason: Reason = if is_late or @faults.has_failed(entry.media) {
    :failed_media
  } else if is_stale {
    :stale_trailer
  } else {
    :no_time
  }

  Loss { id: entry.id, frames, reason }
}

pub spec fn Schedule.keeps_rules(self) -> Bool {
  @meets_fixed_starts()
    and @airs_no_stale_trailer()
    and @airs_no_stale_filler()
    and @follows_running_order()
    and @puts_programs_first()
    and @plans_no_failed_item()
    and @plans_nothing_past_its_end()
    and @waits_for_late_programs()
    and @follows_take()
    and @plays_up_to_its_rest()
}

pub spec fn Schedule.plans_no_failed_item(self) -> Bool {
  rules.plans_no_failed_item(@plan.slots, @order, @faults)
    and if @airing?.entry is some(entry) and @plan.slots[0].source == :item(entry.id) {
      not @faults.has_failed(entry.media)
    }
}

pub spec fn Schedule.plans_nothing_past_its_end(self) -> Bool {
  rules.plans_nothing_past_its_end(@plan.slots, @order)
    and if @airing?.entry is some(entry) and @plan.slots[0].source == :item(entry.id) {
      if entry.is_rest and entry.ending is :reported(end) { @plan.slots[0].end <= end }
    }
}

pub spec fn Schedule.puts_programs_first(self) -> Bool {
  rules.puts_programs_first(@plan.slots, @order, @faults) and @puts_programs_first_on_air()
}

// An optional item doesn't stay on air while a program in its block is cut, and a program isn't cut
// on air while an optional item in its block is still planned.
spec fn Schedule.puts_programs_first_on_air(self) -> Bool {
  airing = @airing else return true
  entry = airing.entry else return true
  stays = @plan.slots[0].source == :item(entry.id)
  end = if stays { @plan.slots[0].end } else { @plan.start }

  order.starts_from(@order.upcoming, end)
    and if entry.is_program {
      end >= airing.since + entry.length
        or (entry.until() < end_of_time and (not stays or end >= entry.until()))
        or @faults.has_failed(entry.media)
        or (not stays and @is_awaited(entry.id))
        or every k, waiting in @order.upcoming {
          rules.are_apart(@order, -1, k) or not rules.is_planned_optional(@plan.slots, waiting)
        }
    } else {
      not stays or rules.has_whole_block(@plan.slots, @order, @faults, -1)
    }
}

pub spec fn Schedule.follows_running_order(self) -> Bool {
  rules.plans_no_past_item(@plan.slots, @order, @airing?.source)
    and rules.keeps_order(@plan.slots, @order)
    and rules.fills_last(@plan.slots, @order, @airing?.source)
}

// Each item that has stopped waiting had its turn as the earlier plan aired up to `frame`.
spec fn Schedule.has_passed_in_turn(self, earlier: Schedule, frame: Int) -> Bool {
  every i in 0..earlier.order.upcoming.size - @order.upcoming.size {
    rules.has_had_turn(earlier.order, i, earlier.plan.slots, frame)
  }
}

pub spec fn Schedule.meets_fixed_starts(self) -> Bool {
  rules.meets_fixed_starts(@plan.slots, @order, @faults)
}

pub spec fn Schedule.airs_no_stale_trailer(self) -> Bool {
  rules.airs_no_stale_trailer(@plan.slots, @order) and @keeps_no_stale_trailer_on_air()
}

spec fn Schedule.keeps_no_stale_trailer_on_air(self) -> Bool {
  entry = @airing?.entry else return true
  program = entry.promotes else return true
  @plan.slots[0].source != :item(entry.id) or rules.is_still_to_come(@order, program)
}

spec fn Schedule.is_request_for(self, request: Request, entries: [Entry], j: Int) -> Bool {
  if not 0 <= j < entries.size { return false }

  entry = entries[j]
  request.source == :item(entry.id)
    and request.fixed_start == entry.fixed_start
    and request.until == entry.until()
    and (request.need == sharing.nothing or request.need == entry.need(0, @timing.notice))
    and (if entry.promotes is none and @faults.spares(entry) {
      request.need == entry.need(0, @timing.notice)
    })
    and (if @faults.has_failed(entry.media) { request.need.want == 0 })
    and if entry.promotes is some(program) and request.need.want > 0 {
      rules.is_still_to_come(@order, program) and every i in 0..j + 1 { entries[i].id != program }
    }
}
