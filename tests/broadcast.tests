// Runs random evenings through a model of the daemon, and checks what viewers would have seen. The
// model knows only what it sent and what it was told, and shares no logic with the library.

import random { Rng }
import /playout { Channel, Settings }
import /src/cues { Instruction }
import /src/edits { Change, Insertion, Move }
import /src/items { Item, Optional, Program }
import /src/rotation { FillerClip }
import /src/timeline { Slot, Source }

// The program is to go on air at this frame.
data Take { id: Int, at: Int, rest: Int? }

// What an item's player has been loaded with.
data Cue { media: Int, frame: Int }

type Daemon {
  settings: Settings,
  channel: Channel,
  now: Int = 0,
  may_stall: Bool = false,
  has_operator: Bool = false,

  // Up to this frame, fillers may have aired during a stall, unknown to the daemon.
  missed_until: Int? = none,

  // What the library was told. An item's id is its index.
  items: List<Item> = [],
  fixed_starts: Map<Int, Int> = Map(),
  removed: Set<Int> = Set(),
  pending: Take? = none,

  // Each rest, with the first frame that viewers missed, and the rests that have nothing to resume.
  rests: Map<Int, Int> = Map(),
  empty_rests: Set<Int> = Set(),

  // The live programs whose last report that counts was under their own id.
  own_reports: Set<Int> = Set(),
  live_ends: Map<Int, Int> = Map(),
  forecasts: Map<Int, Int> = Map(),
  fillers: List<FillerClip> = [],
  withdrawn_fillers: List<FillerClip> = [],
  failed: Set<Int> = Set(),
  restored_at: Map<Int, Int> = Map(),

  // The equipment: when each source was told to prepare, and the switches that are waiting.
  prepared: Map<Source, Int> = Map(),
  cues: Map<Int, Cue> = Map(),
  switches: Map<Int, Source> = Map(),
  on_air: Source = :holding,
  since: Int = 0,
  started: List<Int> = [],
  filler_ends: Map<Int, Int> = Map(),

  // The fillers that have aired since the last item or fixed start.
  aired_in_gap: Set<Source> = Set(),

  // The program on air has started late, and viewers still get the holding picture.
  is_held: Bool = false,

  // The items that haven't started or missed their turn, in their order.
  waiting: List<Int> = [],
}

fn Daemon.obey(edit self, instructions: [Instruction]) {
  for instruction in instructions {
    match instruction {
      :prepare(source) => {
        expect not @prepared.has(source)
        @prepared[source] = @now
        if source is :item(id) {
          cue = Cue { media: @items[id].media, frame: @channel.resume_frame(id) else 0 }
          expect not instructions.has(:release(source)) or @cues.get(id) != cue
          @cues[id] = cue
        }
      }
      :release(source) => expect @prepared.swap_remove(source) is not none
      :cancel(switch) => expect @switches.swap_remove(switch.at) == switch.source
      :switch_to(switch) => {
        expect (switch.at >= @now or @may_stall) and not @switches.has(switch.at)
        expect not instructions.has(:cancel(switch))
        @switches[switch.at] = switch.source
      }
    }
  }
}

fn Daemon.program(self, id: Int) -> Program? {
  if @items[id].role is :program(program) { program } else { none }
}

fn Daemon.is_live(self, id: Int) -> Bool { @program(id) is some(program) and program.is_live }

fn Daemon.has_ended(self, id: Int) -> Bool {
  @empty_rests.has(id) or (@live_ends.get(id) is some(end) and end <= @now)
}

fn Daemon.can_air(self, id: Int) -> Bool {
  not @failed.has(@items[id].media) and not @has_ended(id) and not @is_skipped(id)
}

// Viewers have yet to see it, and its media hasn't worked for the whole preroll before its start.
fn Daemon.is_late(self, id: Int) -> Bool {
  @fixed_starts.get(id) is some(start)
    and (start >= @now or (@is_held and @on_air == :item(id)))
    and @restored_at.get(@items[id].media) is some(restored)
    and restored + @settings.preroll > start
}

fn Daemon.is_skipped(self, id: Int) -> Bool {
  @is_late(id) and not @switches.values().has(:item(id)) and not @is_cut_unseen(id)
}

// It's late, and a take will cut it before it's ready.
fn Daemon.is_cut_unseen(self, id: Int) -> Bool {
  @on_air == :item(id)
    and @pending is some(pending)
    and @prepared.get(:item(id)) is some(asked)
    and pending.at <= asked + @settings.preroll
    and @frames_to_allow(id) >= pending.at - @now
}

// A late program is switched to as soon as it's ready, and skipped only if it may be over by then.
fn Daemon.check_late_programs(self) {
  for id, start in @fixed_starts {
    if not @is_late(id) or @failed.has(@items[id].media) { continue }

    if @pending is not none and @on_air == :item(id) { continue }

    if @prepared.get(:item(id)) is some(asked) {
      expect @switches.get(asked + @settings.preroll) == :item(id)
      continue
    }

    ready = @now + @settings.preroll
    least = @program(id)?.shortest else if @is_live(id) { none } else { some(@items[id].length) }
    expect (least is some(frames) and start + frames <= ready)
      or (@live_ends.get(id) is some(end) and end <= ready)
      or @fixed_starts.values().any(next => start < next <= ready)
  }
}

// Returns the plan with each late program's wait counted as its own time.
fn Daemon.plan_with_waits(self) -> List<Slot> {
  var plan = @channel.plan()
  for i in 1..plan.size {
    :item(id) = plan[i].source else continue
    if not @is_late(id) { continue }

    start = max(@fixed_starts.get(id) else panic("it's late for one"), @now)
    expect plan[i - 1].source is :holding and plan[i - 1].start <= start
    (plan[i - 1].end, plan[i].start) = (start, start)
  }

  plan.filter(slot => slot.start < slot.end)
}

fn Daemon.air_one_frame(edit self) {
  if @fixed_starts.values().has(@now) { @aired_in_gap.clear() }
  if @on_air is :item(id) and @is_skipped(id) { @put_on_air(:holding, @now) }
  if @switches.swap_remove(@now) is some(source) { @switch_to(source) }
  expect @pending?.at != @now

  for id in @fixed_starts.filter_map((id, start) => if start == @now { some(id) } else { none }) {
    if @can_air(id) and @is_late(id) {
      expect @on_air is :holding
      (@on_air, @since, @is_held) = (:item(id), @now, true)
      @started.push(id)
    }

    if @can_air(id) { expect @on_air == :item(id) and @since == @now }
    @pass(id)
  }

  match @on_air {
    :holding => {}
    :filler(media) => {
      expect not @failed.has(media)
      expect @now - @since < @clip(media).length
      if @clip(media).promotes is some(program) { expect @is_still_to_come(program) }
    }
    :item(id) => {
      expect @can_air(id)
      expect @is_live(id) or @now - @since < @items[id].length
      if @program(id) is none and @pending is none { @check_frame_is_spare(id) }
      if @items[id].role is :optional(optional) and optional.promotes is some(program) {
        expect not @started.has(program) and not @has_ended(program)
        expect not @removed.has(program) and not @rests.has(program)
      }
    }
  }

  @now += 1
}

// This item has had its turn, and so have all those before it.
fn Daemon.pass(edit self, id: Int) {
  if @waiting.find(id) is some(at) { @waiting.remove_range(0, at + 1) }
}

fn Daemon.switch_to(edit self, source: Source) {
  if source is :holding {
    expect @picture() is not :holding or @now == 0
  } else {
    expect @prepared.swap_remove(source) is some(asked) and @now - asked >= @settings.preroll
  }

  if source is :item(id) {
    expect @cues.get(id) == Cue { media: @items[id].media, frame: @rests.get(id) else 0 }
  }

  if @pending is some(pending) and source != @on_air {
    @switch_for_take(pending, source)
    return
  }

  if @is_held {
    expect source == @on_air
    @is_held = false
    return
  }

  if @on_air is :item(id) { @check_cut(id, @now - @since) }
  if @on_air is :filler(media) { @check_filler_cut(media, source) }

  if source is :item(id) {
    expect @is_waiting(id)
    expect (@fixed_starts.get(id) else @now) == @now
    @started.push(id)
    @pass(id)
  }

  if source is :filler(media) {
    expect @fillers.any(clip => clip.media == media)
    if @filler_ends.get(media) is some(end) { expect @now - end >= @settings.notice }

    later = @waiting.find_where(id => @fixed_starts.get(id) is some(start) and start > @now)
    @waiting.remove_range(0, later else @waiting.size)
  }

  @put_on_air(source, @now)
}

// Until the take, what's on air leaves only when it has run out, and only for the holding picture.
fn Daemon.switch_for_take(edit self, pending: Take, source: Source) {
  if @now < pending.at {
    expect source is :holding and match @on_air {
      :holding => true
      :item(id) => not @can_air(id) or @frames_left(id) == 0 or @is_stale(id)
      :filler(media) => @must_leave(media) or @now - @since == @clip(media).length
    }
  } else {
    expect source == :item(pending.id)
    @pending = none
    @started.push(pending.id)
    @waiting.retain(id => id != pending.id)
  }

  @put_on_air(source, @now)
  @review_take()
}

fn Daemon.put_on_air(edit self, source: Source, at: Int) {
  if @on_air is :filler(media) { @filler_ends[media] = at }
  if source is :item(_) { @aired_in_gap.clear() }
  if source is :filler(_) { @aired_in_gap.add(source) }
  (@on_air, @since, @is_held) = (source, at, false)
}

fn Daemon.picture(self) -> Source {
  if @is_held { :holding } else { @on_air }
}

// A program comes off air early only for a fixed start, or as far as it permits.
fn Daemon.check_cut(self, id: Int, aired: Int) {
  program = @program(id) else return
  is_whole = not program.is_live and aired == @items[id].length
  is_permitted = program.shortest is some(shortest) and aired >= shortest
  expect is_whole or is_permitted or not @can_air(id) or @fixed_starts.values().has(@now)
}

fn Daemon.clip(self, media: Int) -> FillerClip {
  clips = @fillers + @withdrawn_fillers
  clips.first_where(clip => clip.media == media) else panic("the library made up a filler")
}

fn Daemon.is_still_to_come(self, program: Int) -> Bool {
  program >= @items.size
    or (@is_waiting(program) and not @has_ended(program) and not @rests.has(program))
}

// The filler has failed, or is a stale trailer.
fn Daemon.must_leave(self, media: Int) -> Bool {
  @failed.has(media) or (@clip(media).promotes is some(program) and not @is_still_to_come(program))
}

// Its program will have had its turn by the gap before this fixed start, or may have in a stall.
fn Daemon.is_stale_before(self, clip: FillerClip, deadline: Int) -> Bool {
  program = clip.promotes else return false
  if program >= @items.size { return false }

  (before, _) = @around(program)
  @may_stall
    or @pending?.id == program
    or @starts_of(before + [program]).all(start => start < deadline)
}

// A filler airs for less than its shortest only if it has failed or gone stale, for a fixed start,
// or for programs that need all the time up to one.
fn Daemon.check_filler_cut(self, media: Int, next: Source) {
  clip = @clip(media)
  if @now - @since >= (clip.shortest else clip.length) { return }
  if @must_leave(media) or @fixed_starts.values().has(@now) { return }

  programs = if next is :item(id) { @programs_beside(id) } else { [] }
  needed = programs.sum(id => @frames_to_allow(id))
  expect @next_fixed_start() is some(deadline) and @now + needed >= deadline
}

fn Daemon.next_fixed_start(self) -> Int? {
  @fixed_starts.values().filter(start => start > @now).min()
}

// Returns the programs that can still air between the same two fixed starts as this item.
fn Daemon.programs_beside(self, item: Int) -> List<Int> {
  var block = List<Int>()
  if @on_air is :item(id) { block.push(id) }
  for id in @waiting {
    if @fixed_starts.has(id) {
      if block.has(item) { break }
      block.clear()
    }

    block.push(id)
  }

  block.filter(id => @program(id) is not none and @can_air(id))
}

// Returns the items that wait before this one, and those that wait after it.
fn Daemon.around(self, id: Int) -> ([Int], [Int]) {
  at = @waiting.find(id) else return (@waiting[..], @waiting[..0])
  (@waiting[..at], @waiting[at + 1..])
}

fn Daemon.starts_of(self, ids: [Int]) -> List<Int> { ids.filter_map(id => @fixed_starts.get(id)) }

// Returns the frames of an item that have yet to air, as far as the daemon knows.
fn Daemon.frames_left(self, id: Int) -> Int {
  if @live_ends.get(id) is some(end) { return max(end - @turn_of(id), 0) }

  length = @forecasts.get(id) else @items[id].length
  aired = if @on_air == :item(id) { @now - @since } else { 0 }
  max(length - aired, if @is_live(id) { 1 } else { 0 })
}

// Returns the frame from which the plan has an item, or could have it once it's prepared.
fn Daemon.turn_of(self, id: Int) -> Int {
  if @on_air == :item(id) { return @now }

  plan = @channel.plan()
  if plan.first_where(slot => slot.source == :item(id)) is some(slot) { return slot.start }

  (before, after) = @around(id)
  earlier = plan.last_where(slot => slot.source is :item(other) and not after.has(other))
  ready = max((@prepared.get(:item(id)) else @now) + @settings.preroll, @now)
  max(max(@starts_of(before).max() else 0, earlier?.end else 0), ready)
}

// A live program with no reported end is planned to last for more than the notice.
fn Daemon.frames_to_allow(self, id: Int) -> Int {
  if @live_ends.get(id) is some(end) { return end - @now }

  is_open = @is_live(id) and not @live_ends.has(id)
  max(@frames_left(id), if is_open { @settings.notice + 1 } else { 0 })
}

// A waiting item is planned whole if there's time for all of its block, even after a preroll.
fn Daemon.check_nothing_is_lost_needlessly(self) {
  planned = Map.of(@plan_with_waits(), slot => (slot.source, slot.end - slot.start))
  prepared_by = @now + @settings.preroll
  var end = prepared_by + match @on_air {
    :holding => 0
    :item(id) => max(@frames_to_allow(id), 0)
    :filler(media) => @clip(media).length
  }

  var has_loss = false, is_far = false
  for id in @waiting {
    if @fixed_starts.get(id) is some(start) {
      expect end > start or not has_loss
      (end, has_loss, is_far) = (max(start, prepared_by), false, start >= prepared_by)
    }

    if not @can_air(id) or @is_stale(id) { continue }

    // An optional item that's nearer may have been dropped for not being ready.
    is_short = (planned.get(:item(id)) else 0) < @frames_left(id)
    if is_short and (is_far or @program(id) is not none) { has_loss = true }
    end += @frames_to_allow(id)
  }

  expect not has_loss
}

fn Daemon.is_stale(self, id: Int) -> Bool {
  @items[id].role is :optional(optional)
    and optional.promotes is some(program)
    and program < @items.size
    and (not @waiting[(@waiting.find(id) else -1) + 1..].has(program)
      or @has_ended(program)
      or @rests.has(program))
}

// The plan has the waiting items in their order, and none that isn't waiting or on air.
fn Daemon.check_order_is_kept(self) {
  planned = @channel.plan().filter_map(slot => {
    if slot.source is :item(id) and slot.source != @on_air { some(id) } else { none }
  })

  expect planned == @waiting.filter(id => planned.has(id))
}

// A rest is left out only if no frame after its turn is left for it, once it's prepared. It's no
// loss if its end has come by then.
fn Daemon.check_rests_are_planned(self) {
  plan = @channel.plan()
  for id in @waiting {
    if not @rests.has(id) or not @can_air(id) or plan.any(slot => slot.source == :item(id)) {
      continue
    }

    if @frames_left(id) == 0 {
      expect @channel.losses().all(loss => loss.id != id)
    } else {
      (_, after) = @around(id)
      expect @starts_of(after).min() is some(deadline) and deadline <= @turn_of(id)
    }
  }
}

// Wherever the plan has an optional item, all the programs in its block are whole.
fn Daemon.check_optional_items_go_first(self) {
  plan = @plan_with_waits()
  for slot in plan {
    :item(optional) = slot.source else continue
    if @program(optional) is not none { continue }

    for id in @programs_beside(optional) {
      planned = plan.filter(each => each.source == :item(id)).sum(each => each.end - each.start)
      expect planned >= @frames_left(id)
    }
  }
}

// A program is shortened only if programs take every frame from there up to a fixed start.
fn Daemon.check_cuts_are_needed(self) {
  plan = @plan_with_waits()
  for id, _ in @items {
    slot = plan.first_where(slot => slot.source == :item(id))
    if slot is none and @on_air != :item(id) { continue }
    if @program(id) is none or not @can_air(id) { continue }

    end = slot?.end else @now
    if end - (slot?.start else @now) >= @frames_left(id) { continue }

    expect @fixed_starts.values().filter(start => start >= end).min() is some(deadline)
      and plan.all(each => each.source is :item(_) or each.end <= end or each.start >= deadline)
  }
}

// A frame goes to an optional item only if the programs after it can all air whole without it.
fn Daemon.check_frame_is_spare(self, optional: Int) {
  deadline = @next_fixed_start() else return
  expect @now + @programs_beside(optional).sum(id => @frames_left(id)) < deadline
}

// Returns the first frame at which a filler would be prepared and rested, after the planned slots.
fn Daemon.filler_ready(self, media: Int, planned: [Slot]) -> Int {
  ends = [
    @missed_until,
    @filler_ends.get(media),
    if @on_air == :filler(media) { some(@now) } else { none },
    planned.last_where(slot => slot.source == :filler(media))?.end,
  ]

  rested = ends.filter_map(end => end).max().map(end => end + @settings.notice)
  max(@now + @settings.preroll, rested else 0)
}

// Before a fixed start, a new plan has no holding picture in which a filler could be played.
fn Daemon.check_holding_is_last_resort(self) {
  plan = @channel.plan()
  starts = @fixed_starts.values().filter(start => start > @now).sorted()
  for n, deadline in starts {
    opening = if n == 0 { @now } else { starts[n - 1] }
    if opening > @now + @settings.horizon { break }

    block = plan.filter(slot => slot.end > opening and slot.start < deadline)
    gap = block[(block.find_last_where(slot => slot.source is :item(_)) else -1) + 1..]
    for hold in gap.filter(slot => slot.source is :holding) {
      // Nor does the filler on air stop short, if there's still time to prepare what follows it,
      // unless that's for the sake of a repeat.
      played = gap.map(slot => slot.source).filter(source => source is :filler(_))
      is_on_air = gap[0].start == @now and not @switches.has(@now)
      if gap[0].source is :filler(media) and is_on_air and Set.of(played).size == played.size {
        is_free = gap[0].end >= @now + @settings.preroll or gap[0].end == hold.start
        expect gap[0].end == @since + @clip(media).length or not is_free
      }

      earlier = plan.filter(slot => slot.end <= hold.start)
      for clip in @fillers {
        if @must_leave(clip.media) or @is_stale_before(clip, deadline) { continue }

        from = max(max(hold.start, opening), @filler_ready(clip.media, earlier))
        expect from + (clip.shortest else clip.length) > min(hold.end, deadline)
      }
    }
  }
}

// A new plan has no holding picture that a dropped optional item could replace once it's prepared,
// unless a filler comes first or a program beside it isn't whole.
fn Daemon.check_optional_items_beat_holding(self) {
  plan = @plan_with_waits()
  planned = Map.of(plan, slot => (slot.source, slot.end - slot.start))
  for id in @waiting {
    if @program(id) is not none or planned.has(:item(id)) or not @can_air(id) or @is_stale(id) {
      continue
    }

    programs = @programs_beside(id)
    if programs.any(each => (planned.get(:item(each)) else 0) < @frames_to_allow(each)) { continue }

    (before, after) = @around(id)
    opening = @starts_of(before).max() else 0
    deadline = @starts_of(after).min()
    earlier = plan.last_where(slot => slot.source is :item(other) and not after.has(other))
    turn = max(max(@now, opening), earlier?.end else 0)

    if plan.first_where(slot => slot.end > turn) is some(slot) and slot.source is :holding {
      expect max(turn, @now + @settings.preroll) + @items[id].length
        > min(slot.end, deadline else slot.end)
    }
  }
}

// Carries out the answer to a call, or takes none for a refusal, and returns whether it was
// accepted. After a stall the daemon doesn't know which items are over, and so which calls are
// valid.
fn Daemon.accepts(edit self, answer: List<Instruction>?, is_valid: Bool) -> Bool {
  expect (answer is not none) == is_valid or @may_stall
  @obey(answer else return false)
  true
}

fn Daemon.is_waiting(self, id: Int) -> Bool { @waiting.has(id) }

fn Daemon.takes_live_reports(self, id: Int) -> Bool {
  (@on_air == :item(id) or (@is_waiting(id) and not @has_ended(id))) and @is_live(id)
}

fn Daemon.can_start_at(self, id: Int, frame: Int) -> Bool {
  (before, after) = @around(id)
  frame >= @now + @settings.preroll
    and @starts_of(before).all(start => start < frame)
    and @starts_of(after).all(start => start > frame)
}

fn maybe(edit rng: Rng, one_in: Int, value: Int) -> Int? {
  if rng.below(one_in) == 0 { value } else { none }
}

// If it has a fixed start, that's no sooner than `earliest`.
fn random_item(edit rng: Rng, id: Int, earliest: Int) -> Item {
  length = 1 + rng.below(40)
  shortest = 1 + rng.below(length)
  start = earliest + rng.below(120)
  promoted = rng.below(id + 4)

  var item = Item {
    id,
    media: rng.below(12),
    length,
    role: :optional(Optional {
      priority: u8(rng.below(3)),
      promotes: maybe(edit rng, 2, promoted),
    }),
  }

  if rng.below(5) < 3 {
    fixed_start = maybe(edit rng, 3, start)
    item.role = :program(Program {
      is_live: rng.below(3) == 0,
      fixed_start,
      shortest: maybe(edit rng, 2, shortest),
    })
  }

  item
}

fn start_of(item: Item) -> Int? {
  if item.role is :program(program) { program.fixed_start } else { none }
}

// Keeps the details of a new item, or new details for an old one.
fn Daemon.store(edit self, item: Item) {
  if item.id == @items.size { @items.push(item) } else { @items[item.id] = item }
  _ = @forecasts.swap_remove(item.id)
  _ = @fixed_starts.swap_remove(item.id)
  if start_of(item) is some(start) { @fixed_starts[item.id] = start }
}

// Returns whether the items were accepted.
fn Daemon.append(edit self, edit rng: Rng) -> Bool {
  var batch = List<Item>(), latest = max(@now, @fixed_starts.values().max() else 0)
  var is_valid = true
  for id in @items.size..@items.size + 1 + rng.below(5) {
    item = random_item(edit rng, id, latest)
    if start_of(item) is some(start) {
      is_taken = batch.any(each => start_of(each) == start)
      is_valid = is_valid and @can_start_at(id, start) and not is_taken
      latest = start
    }

    batch.push(item)
  }

  answer = some(@channel.append(batch)) catch _ { none }
  if answer is not none {
    for item in batch {
      @store(item)
      @waiting.push(item.id)
    }
  }

  @accepts(answer, is_valid)
}

// Returns the last item to start, or one that's near the front of the order.
fn Daemon.pick(self, edit rng: Rng) -> Int {
  last = @started.last() else 0
  if rng.below(2) == 0 { return last }

  ahead = rng.below(5)
  if @has_operator { @waiting.get(ahead) else @items.size } else { last + ahead }
}

// Returns a waiting item, or now and then any id at all.
fn Daemon.pick_waiting(self, edit rng: Rng) -> Int {
  any_id = rng.below(@items.size + 1)
  if rng.below(10) == 0 { any_id } else { rng.choice(@waiting.first_items(6)) else any_id }
}

fn Daemon.random_change(self, edit rng: Rng) -> Change {
  id = @pick_waiting(edit rng)
  before = if rng.below(4) == 0 { none } else { some(@pick_waiting(edit rng)) }
  match rng.below(6) {
    0 | 1 => :insert(Insertion { item: random_item(edit rng, @items.size, @now), before })
    2 => :remove(id)
    3 => :move(Move { id, before })
    else => {
      var item = random_item(edit rng, id, @now)
      if rng.below(2) == 0 { item.media = @items.get(id)?.media else 0 }
      if rng.below(2) == 0 and edit item.role is :program(program) {
        program.fixed_start = @fixed_starts.get(id)
      }

      :replace(item)
    }
  }
}

fn Daemon.can_name(self, id: Int?) -> Bool {
  named = id else return true
  @is_waiting(named) and not @has_ended(named)
}

fn Daemon.is_too_soon(self, item: Item) -> Bool {
  start_of(item) is some(start) and start < @now + @settings.preroll
}

fn Daemon.put_before(edit self, id: Int, before: Int?) {
  if before == id { return }

  @waiting.retain(each => each != id)
  @waiting.insert(@waiting.find_where(each => before == each) else @waiting.size, id)
}

// Makes the change to the daemon's own records, and returns whether it's valid.
fn Daemon.make(edit self, change: Change) -> Bool {
  match change {
    :insert(insertion) => {
      is_valid = @can_name(insertion.before) and not @is_too_soon(insertion.item)
      @store(insertion.item)
      @put_before(insertion.item.id, insertion.before)
      is_valid
    }
    :remove(id) => {
      is_valid = @can_name(id)
      @waiting.retain(each => each != id)
      @removed.add(id)
      _ = @fixed_starts.swap_remove(id)
      is_valid
    }
    :move(move) => {
      if not @can_name(move.id) or not @can_name(move.before) { return false }

      @put_before(move.id, move.before)
      true
    }
    :replace(item) => {
      media = @items.get(item.id)?.media else return false
      is_same = start_of(item) == @fixed_starts.get(item.id) and item.media == media
      @store(item)
      @can_name(item.id) and not @rests.has(item.id) and (is_same or not @is_too_soon(item))
    }
  }
}

// Returns whether the edit was accepted.
fn Daemon.edit_order(edit self, edit rng: Rng) -> Bool {
  var edited = copy self, changes = List<Change>(), is_valid = true
  for _ in 0..1 + rng.below(3) {
    change = edited.random_change(edit rng)
    changes.push(change)
    if not edited.make(change) { is_valid = false }
  }

  starts = edited.starts_of(edited.waiting)
  is_valid = is_valid and starts.is_sorted() and Set.of(starts).size == starts.size

  answer = some(@channel.edit_order(changes)) catch _ { none }
  if answer is not none { self = Daemon { ..edited, channel: @channel } }
  @accepts(answer, is_valid)
}

// Returns the frame at which the program would be ready, if it can be taken.
fn Daemon.take_frame(self, id: Int) -> Int? {
  if not @is_waiting(id) or @program(id) is none or @fixed_starts.has(id) or not @can_air(id) {
    return none
  }

  ready = max((@prepared.get(:item(id)) else @now) + @settings.preroll, @now)
  if @live_ends.get(id) is some(end) and end <= ready { return none }
  if @starts_of(@waiting).any(start => start <= ready) { none } else { ready }
}

// Returns whether the take was accepted.
fn Daemon.take_program(edit self, edit rng: Rng) -> Bool {
  id = @pick_waiting(edit rng)
  rest = if rng.below(4) == 0 { none } else { some(@items.size) }
  at = @take_frame(id)
  is_valid = at is not none and @pending is none
  answer = some(@channel.take_program(id, rest)) catch _ { none }
  if answer is not none {
    var pending = Take { id, at: at else @now, rest: none }
    if rest is some(new_id) and @on_air is :item(cut) and @program(cut) is not none {
      @items.push(Item { ..@items[cut], id: new_id })
      @waiting.insert(0, new_id)
      @rests[new_id] = 0
      pending.rest = new_id
    } else if @may_stall and rest is some(new_id) {
      // The take may interrupt a program that the daemon has missed.
      @items.push(Item { ..@items[id], id: new_id })
    }

    @pending = pending
  }

  @accepts(answer, is_valid)
}

// Lets a pending take lapse, or works out the rest that it would now leave.
fn Daemon.review_take(edit self) {
  pending = @pending else return
  at = @take_frame(pending.id)
  @pending = at.map(frame => Take { ..pending, at: frame })
  rest = pending.rest else return
  @empty_rests.add(rest)

  cut = at else return
  :item(id) = @on_air else return
  program = @program(id) else return
  is_open = program.is_live and not @live_ends.has(id)
  length =
    @live_ends.get(id).map(end => end - @since) else @forecasts.get(id) else @items[id].length
  if (@since + length <= cut and not is_open) or @failed.has(@items[id].media) { return }

  aired = if @is_cut_unseen(id) and not program.is_live { 0 } else { cut - @since }
  _ = @empty_rests.swap_remove(rest)
  @rests[rest] = if program.is_live { 0 } else { (@rests.get(id) else 0) + aired }
  shortest = program.shortest.map(frames => max(frames - aired, 1))
  @items[rest].length = max(length - aired, 1)
  @items[rest].role = :program(Program { is_live: program.is_live, shortest })

  if @own_reports.has(rest) { return }

  _ = @forecasts.swap_remove(rest)
  _ = @live_ends.swap_remove(rest)
  if @live_ends.get(id) is some(end) { @live_ends[rest] = end }
}

// Until the cut, a report about the program on air is about its rest too. Only a guess can't
// replace the rest's own guess, and nothing replaces an end that has come.
fn Daemon.note_report(edit self, id: Int, is_guess: Bool) {
  @own_reports.add(id)
  rest = @pending?.rest else return
  if @on_air != :item(id) { return }

  if @live_ends.get(rest).map(end => end > @now) else (not is_guess) {
    _ = @own_reports.swap_remove(rest)
  }
}

// Makes one report, which the library may refuse. Most are about the items nearest to air.
fn Daemon.report(edit self, edit rng: Rng) {
  id = @pick(edit rng)
  media = rng.below(12)

  match rng.below(if @has_operator { 17 } else { 9 }) {
    0 | 1 => if not @append(edit rng) { return }
    2 | 3 | 4 => {
      end = if rng.below(2) == 0 { @now } else { @now - 3 + rng.below(20) }
      has_begun = @on_air == :item(id) or @rests.has(id)
      is_valid = @takes_live_reports(id) and end >= 0 and (end <= @now or has_begun)
      if not @accepts(some(@channel.end_live(id, end)) catch _ { none }, is_valid) { return }
      @live_ends[id] = end
      @note_report(id, is_guess: false)
    }
    5 => {
      length = 1 + rng.below(80)
      answer = some(@channel.expect_live(id, length)) catch _ { none }
      if not @accepts(answer, @takes_live_reports(id)) { return }
      @forecasts[id] = length
      _ = @live_ends.swap_remove(id)
      @note_report(id, is_guess: true)
    }
    6 => {
      start = if rng.below(4) == 0 { none } else { some(@now + rng.below(100)) }
      is_valid = @is_waiting(id)
        and @program(id) is not none
        and not @rests.has(id)
        and (start.map(frame => @can_start_at(id, frame)) else true)
      answer = some(@channel.set_fixed_start(id, start)) catch _ { none }
      if not @accepts(answer, is_valid) { return }

      if start is some(frame) {
        @fixed_starts[id] = frame
      } else {
        _ = @fixed_starts.swap_remove(id)
      }
    }
    7 => @fail_media(media)
    8 => @restore_media(rng.choice(@failed.keys()) else return)
    9..=13 => if not @edit_order(edit rng) { return }
    else => if not @take_program(edit rng) { return }
  }

  // A report can keep a source that a stall missed on air, and so give a late switch.
  @catch_up()
  @review_take()
  @check_holding_is_last_resort()
  if not @may_stall and @pending is none { @check_optional_items_beat_holding() }
}

fn Daemon.fail_media(edit self, media: Int) {
  @obey(@channel.fail_media(media))
  @failed.add(media)
  @review_take()
}

fn Daemon.restore_media(edit self, media: Int) {
  @obey(@channel.restore_media(media))
  _ = @failed.swap_remove(media)
  @restored_at[media] = @now
  @review_take()
}

// Fails or restores the media of the programs whose fixed starts are near, on either side.
fn Daemon.blip(edit self, edit rng: Rng) {
  for id, start in copy @fixed_starts {
    if (start - @now).abs() > @settings.notice { continue }

    media = @items[id].media
    if rng.below(3) == 0 { @fail_media(media) }
    if rng.below(3) > 0 and @failed.has(media) { @restore_media(media) }
  }

  @catch_up()
}

// Reports an end that's still to come for the live program on air, and then tries to interrupt it.
fn Daemon.break_in(edit self, edit rng: Rng) {
  :item(id) = @on_air else return
  if not @is_live(id) or @pending is not none { return }

  end = @now + rng.below(80)
  @obey(@channel.end_live(id, end))
  @live_ends[id] = end
  if @take_program(edit rng) { @review_take() }
}

// Returns the frames that are planned for items and fillers before each fixed start, and the
// repeats among those fillers as a negative number.
fn Daemon.gap_scores(self) -> List<(Int, Int)> {
  plan = @channel.plan()
  var from = @now, seen = @aired_in_gap
  @fixed_starts.values().filter(start => start >= @now).sorted().map(deadline => {
    var covered = 0, repeats = 0
    for slot in plan.filter(slot => from <= slot.start < deadline and slot.source is not :holding) {
      covered += slot.length()
      if slot.source is :item(_) { seen.clear() }
      if seen.has(slot.source) and (slot.start, slot.source) != (@now, @on_air) { repeats += 1 }
      seen.add(slot.source)
    }

    (from, seen) = (deadline, Set())
    (covered, -repeats)
  })
}

// Makes a call that has nothing to do with any gap.
fn Daemon.check_idle_call_does_no_harm(edit self) {
  before = @gap_scores()
  @fail_media(999)
  for i, score in @gap_scores() { expect score >= before[i] }
}

fn Daemon.replace_fillers(edit self, edit rng: Rng) {
  @fillers += @withdrawn_fillers
  rng.shuffle(edit @fillers)
  @withdrawn_fillers = @fillers.split_off(rng.below(@fillers.size + 1))
  @obey(@channel.set_fillers(@fillers))
  @check_holding_is_last_resort()
}

// Makes some of the fillers that aren't on air trailers, mostly for the items nearest to air.
fn Daemon.name_programs(edit self, edit rng: Rng) {
  for i in 0..@fillers.size {
    if @on_air == :filler(@fillers[i].media) { continue }

    program = if rng.below(4) == 0 { @items.size + rng.below(4) } else { @pick_waiting(edit rng) }
    @fillers[i].promotes = maybe(edit rng, 2, program)
  }

  @obey(@channel.set_fillers(@fillers))
  @catch_up()
  @check_holding_is_last_resort()
}

fn open_daemon(edit rng: Rng) -> Daemon {
  preroll = rng.below(6)
  notice = preroll + 1 + rng.below(6)
  settings = Settings {
    preroll,
    notice,
    horizon: notice + if rng.below(2) == 0 { rng.below(50) } else { 10_000 },
  }

  var daemon = Daemon { settings, channel: Channel(settings, 0, []) }

  for media in 8..8 + rng.below(7) {
    length = 1 + rng.below(30)
    shortest = 1 + rng.below(length)
    daemon.fillers.push(FillerClip { media, length, shortest: maybe(edit rng, 3, shortest) })
  }

  daemon.obey(daemon.channel.set_fillers(daemon.fillers))
  daemon
}

fn run_evening(
  seed: u64,
  has_blips: Bool = false,
  has_operator: Bool = false,
  has_trailers: Bool = false,
  has_flashes: Bool = false,
  has_idle_calls: Bool = false,
) {
  var rng = random.new(seed)
  var daemon = Daemon { ..open_daemon(edit rng), has_operator }

  // Some evenings are quiet and some frantic, and the daemon waits as long as it may between calls.
  quietness = 2 + rng.below(20)
  while daemon.now < 600 {
    daemon.obey(daemon.channel.advance(daemon.now))
    if has_blips { daemon.blip(edit rng) }
    if has_flashes and rng.below(5) == 0 { daemon.break_in(edit rng) }
    while rng.below(quietness) == 0 { daemon.report(edit rng) }

    if rng.below(10 * quietness) == 0 { daemon.replace_fillers(edit rng) }
    if has_trailers and rng.below(10) == 0 { daemon.name_programs(edit rng) }

    if has_idle_calls and daemon.pending is none { daemon.check_idle_call_does_no_harm() }

    // A pending take is checked as it airs, and the plan that it leaves from then on.
    daemon.check_late_programs()
    if daemon.pending is none {
      daemon.check_optional_items_go_first()
      daemon.check_nothing_is_lost_needlessly()
      daemon.check_cuts_are_needed()
      daemon.check_order_is_kept()
      daemon.check_rests_are_planned()
    }

    plan = daemon.channel.plan()
    for _ in 0..1 + rng.below(daemon.settings.notice - daemon.settings.preroll) {
      daemon.air_one_frame()
      aired = daemon.now - 1
      expect plan.filter(slot => slot.start <= aired < slot.end).map(slot => slot.source)
        == [daemon.picture()]
    }
  }
}

test "every rule holds at every frame of a random evening" (seed: u64) { run_evening(seed) }

// Some faults need two events in the same frame, which takes hundreds of evenings to come up.
test "every rule holds over many evenings" {
  set_time_limit(120s)
  for seed in 0..1500 { run_evening(u64(seed)) }
}

test "every rule holds when media comes and goes around the fixed starts" {
  set_time_limit(120s)
  for seed in 0..700 { run_evening(u64(seed), has_blips: true) }
}

test "every rule holds while an operator is at work" {
  set_time_limit(120s)
  for seed in 0..1000 {
    run_evening(u64(seed), has_blips: seed % 3 == 0, has_operator: true)
  }
}

test "viewers are never sent back to a live program whose reported end has come" {
  set_time_limit(120s)
  for seed in 0..700 {
    run_evening(u64(seed), has_operator: true, has_flashes: true)
  }
}

test "every rule holds when some fillers are trailers" {
  set_time_limit(120s)
  for seed in 0..1000 {
    run_evening(
      u64(seed),
      has_blips: seed % 3 == 0,
      has_operator: seed % 2 == 0,
      has_trailers: true,
    )
  }
}

test "a call that has nothing to do with a gap never makes it worse" {
  set_time_limit(120s)
  for seed in 0..500 {
    run_evening(
      u64(seed),
      has_operator: seed % 3 == 0,
      has_trailers: seed % 2 == 0,
      has_idle_calls: true,
    )
  }
}

test "an optional item doesn't slip into a gap that the filler on air was shortened to fit" {
  run_evening(12582810554133629171)
}

// Makes the switches that were given for the frames before now.
fn Daemon.catch_up(edit self) {
  for at in @switches.keys().sorted() {
    if at >= @now { break }

    @put_on_air(@switches.swap_remove(at) else panic("it's one of the keys"), at)
    expect @on_air is :holding or @prepared.swap_remove(@on_air) is not none
    if @on_air is :item(id) {
      @started.push(id)
      if @pending?.id == id { @waiting.retain(each => each != id) } else { @pass(id) }
      @pending = none
    }
  }
}

fn run_stalling_evening(
  seed: u64,
  has_blips: Bool = false,
  has_operator: Bool = false,
  has_trailers: Bool = false,
) {
  var rng = random.new(seed)
  var daemon = Daemon { ..open_daemon(edit rng), may_stall: true, has_operator }
  for _ in 0..100 {
    told_until = daemon.now + daemon.settings.notice
    daemon.now += rng.below(60)
    daemon.catch_up()
    daemon.obey(daemon.channel.advance(daemon.now))
    missed = daemon.switches.keys().filter(at => told_until < at <= daemon.now)
    daemon.missed_until = missed.max() else daemon.missed_until
    daemon.catch_up()

    if has_blips { daemon.blip(edit rng) }
    while rng.below(2) == 0 { daemon.report(edit rng) }
    if has_trailers and rng.below(4) == 0 { daemon.name_programs(edit rng) }

    expect (daemon.switches.get(daemon.now) else daemon.on_air) == daemon.channel.plan()[0].source
  }
}

test "a daemon that keeps stalling is always brought back to the plan" (seed: u64) {
  run_stalling_evening(
    seed,
    has_blips: each(false, true),
    has_operator: each(false, true),
    has_trailers: each(false, true),
  )
}

test "a stall can end in the same frame as a source that it missed" {
  run_stalling_evening(each(255, 3753334007293808143, 9522333216017771308))
}

test "the model keeps a replacement that it didn't expect to be accepted after a stall" {
  run_stalling_evening(1417, has_operator: true)
}

test "an optional item that comes back doesn't cost a gap more holding picture" {
  run_evening(7587, has_operator: true, has_idle_calls: true)
}
