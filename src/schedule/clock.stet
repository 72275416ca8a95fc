// Lets the plan air as the clock moves on.

part of schedule

// Lets the plan run up to `target`, and reworks it if a live program overruns, another block
// comes within the horizon, or a very long gap needs more fillers.
pub fn Schedule.advance(edit self, target: Frame, cues: Cues) {
  proved require @now() <= target < end_of_time
  proved require @keeps_rules()
  claim @now() == target and @order.has_moved_on_until(target, old @order)
  claim @pending_take is none or identical(@pending_take, old @pending_take)
  claim @keeps_rules()

  // The daemon has been given the switches up to here. One that it has made can't be taken back.
  settled = min(target, @now() + @timing.notice)

  // The next gap gets its fillers once the fixed start before it comes within the horizon.
  beyond =
    @order.upcoming.first_where(entry => entry.fixed_start is some(start) and start > @horizon())
  needs_fillers = beyond?.fixed_start is some(start) and start <= target + @timing.horizon

  while @now() < target {
    // No step passes a fixed start that the clock hasn't, and so nor do all of them together.
    invariant @now() <= target and @order.has_moved_on_until(@now(), old @order)

    invariant @pending_take is none or identical(@pending_take, old @pending_take)

    // A plan that isn't reworked stays good as it airs.
    invariant @keeps_rules()

    slot = @plan.slots[0]
    @count_turn(slot.source, min(slot.end, target))
    if not @is_airing(slot.source) {
      waiting = @order.upcoming.size
      @begin()
      @note_missed_turns(passed: waiting - @order.upcoming.size)
    }

    spec begun = @order
    @air_until(min(slot.end, target))

    // This keeps the first invariant.
    proof order.moves_add_up(old @order, begun, @order, slot.start + 1, @now())
    if slot.end > settled and @stretch_live(target) { @replan(cues) }
  }

  if needs_fillers or @refill_by < frames_after(target, @timing.notice) { @replan(cues) }
}

// Notes that the source is about to air, up to `end`.
fn Schedule.count_turn(edit self, source: Source, end: Frame) {
  if source is :item(_) or @order.first_block().1 < end { @turns = Turns() }
  if source is :filler(media) and not @is_airing(source) { @turns.note_aired(media) }
}

// Puts the plan's first slot on air.
fn Schedule.begin(edit self) {
  proved require @keeps_rules() and not @is_airing(@plan.slots[0].source)
  claim identical(@plan, old @plan) and @order.has_moved_on_until(@now() + 1, old @order)
  claim @is_airing(@plan.slots[0].source) and @has_passed_in_turn(old self, @now() + 1)
  claim @airing?.since == @now()
  claim if @airing?.entry is some(entry) { (old @order).upcoming.has(entry) }
  claim @keeps_rules()

  spec slots = @plan.slots
  spec before = @order
  spec now = @now()

  slot = @plan.slots[0]
  if @airing?.source is some(:filler(media)) {
    @pause_ends.retain((_, end) => end > slot.start)
    @pause_ends[media] = frames_after(slot.start, @filler_pause())
  }

  var airing = Airing { source: slot.source, since: slot.start }
  match slot.source {
    :holding => {}
    :item(id) => {
      // So the panic below can't happen.
      prove @order.position(id) is not none
      at = @order.position(id) else panic("a planned item is in the order until it starts")
      airing.entry = @order.upcoming[at]
      @order.pass(at + 1)
      @pending_take = none
    }
    :filler(media) => {
      // Fillers come last in a block, so whatever was dropped from it has now missed its turn.
      @order.pass_block(slot.start)
      airing.listing = @rotation.listing(media)
      @rotation.note_aired(media)
    }
  }

  proof rules.survive_passing(slots, before, @order, @faults)
  proof rules.programs_survive_passing(slots, before, @order, @faults, @readiness, now, now)
  proof rules.order_survives_passing(slots, before, @order, @airing?.source)
  proof rules.fillers_survive_passing(slots, before, @order, @rotation.promotes, @airing?.source)
  (@airing, @planned_end) = (airing, slot.end)
}

// Moves the clock on, within the plan's first slot.
fn Schedule.air_until(edit self, frame: Frame) {
  proved require @now() < frame <= @plan.slots[0].end and frame < end_of_time
  proved require @keeps_rules()
  proved require @is_airing(@plan.slots[0].source)
  claim @now() == frame and @order.has_moved_on_until(frame, old @order)
  claim @has_passed_in_turn(old self, frame)
  claim @keeps_rules()

  spec slots = @plan.slots
  spec before = @order
  spec now = @now()

  is_holding = frame <= @shown_from(@plan.slots[0])
  @holding_since = if is_holding { @holding_since else @now() } else { none }

  @order.pass_fixed_starts(frame)
  proof rules.survive_passing(slots, before, @order, @faults)
  proof rules.programs_survive_passing(slots, before, @order, @faults, @readiness, now, frame)
  proof rules.order_survives_passing(slots, before, @order, @airing?.source)
  proof rules.fillers_survive_passing(slots, before, @order, @rotation.promotes, @airing?.source)
  @plan.skip_to(frame)
  proof rules.programs_survive_airing(slots, @plan.slots, @order, @faults, @readiness, frame)
  proof rules.order_survives_airing(slots, @plan.slots, @order, frame)
  proof rules.fillers_survive_airing(slots, @plan.slots, @order, @rotation.promotes, frame)
  proof rules.survive_airing(slots, @plan.slots, @order, @faults, frame)
}

// If the live program on air is due to end within the notice of `target`, and no end has been
// reported, it's taken to be overrunning. Returns whether it is.
fn Schedule.stretch_live(edit self, target: Frame) -> Bool {
  airing = @airing else return false
  entry = airing.entry else return false
  length = frames_after(frames_after(target, @timing.notice), 1) - airing.since
  if entry.ending is not :expected or length <= entry.length { return false }

  @airing = Airing { ..airing, entry: Entry { ..entry, length } }
  true
}
