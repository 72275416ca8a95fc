// A model of the daemon. It knows only what it sent and what it was told, and shares no logic with
// the library.

import /playout { Channel, Settings }
import /src/cues { Instruction }
import /src/edits { Change }
import /src/items { Item, Program }
import /src/rotation { FillerClip }
import /src/timeline { Slot, Source }

// The program is to go on air at this frame.
pub data Take { id: Int, at: Int, rest: Int? }

// What an item's player has been loaded with.
pub data Cue { media: Int, frame: Int }

pub data Daemon {
  settings: Settings,
  channel: Channel,
  now: Int = 0,
  may_stall: Bool = false,
  has_operator: Bool = false,

  // Up to this frame, fillers may have aired during a stall, unknown to the daemon.
  missed_until: Int? = none,

  // What the library was told. An item's id is its index.
  items: List<Item> = [],
  fixed_starts: Map<Int, Int> = Map(),
  removed: Set<Int> = Set(),
  pending: Take? = none,

  // Each rest, with the first frame that viewers missed, and the rests that have nothing to resume.
  rests: Map<Int, Int> = Map(),
  empty_rests: Set<Int> = Set(),

  // The live programs whose last report that counts was under their own id.
  own_reports: Set<Int> = Set(),
  live_ends: Map<Int, Int> = Map(),
  forecasts: Map<Int, Int> = Map(),
  fillers: List<FillerClip> = [],
  withdrawn_fillers: List<FillerClip> = [],
  failed: Set<Int> = Set(),
  restored_at: Map<Int, Int> = Map(),

  // The equipment: when each source was told to prepare, and the switches that are waiting.
  prepared: Map<Source, Int> = Map(),
  cues: Map<Int, Cue> = Map(),
  switches: Map<Int, Source> = Map(),
  on_air: Source = :holding,
  since: Int = 0,
  started: List<Int> = [],
  filler_ends: Map<Int, Int> = Map(),

  // The fillers that have aired since the last item or fixed start.
  aired_in_gap: Set<Source> = Set(),

  // The program on air has started late, and viewers still get the holding picture.
  is_held: Bool = false,

  // The items that haven't started or missed their turn, in their order.
  waiting: List<Int> = [],
}

// --- The equipment ---

pub fn Daemon.obey(edit self, instructions: [Instruction]) {
  for instruction in instructions {
    match instruction {
      :prepare(source) => {
        expect not @prepared.has(source)
        @prepared[source] = @now
        if source is :item(id) {
          cue = Cue { media: @items[id].media, frame: @channel.resume_frame(id) else 0 }
          expect not instructions.has(:release(source)) or @cues.get(id) != cue
          @cues[id] = cue
        }
      }
      :release(source) => expect @prepared.swap_remove(source) is not none
      :cancel(switch) => expect @switches.swap_remove(switch.at) == switch.source
      :switch_to(switch) => {
        expect (switch.at >= @now or @may_stall) and not @switches.has(switch.at)
        expect not instructions.has(:cancel(switch))
        @switches[switch.at] = switch.source
      }
    }
  }
}

pub fn Daemon.put_on_air(edit self, source: Source, at: Int) {
  if @on_air is :filler(media) { @filler_ends[media] = at }
  if source is :item(_) { @aired_in_gap.clear() }
  if source is :filler(_) { @aired_in_gap.add(source) }
  (@on_air, @since, @is_held) = (source, at, false)
}

pub fn Daemon.picture(self) -> Source {
  if @is_held { :holding } else { @on_air }
}

// Makes the switches that were given for the frames before now.
pub fn Daemon.catch_up(edit self) {
  for at in @switches.keys().sorted() {
    if at >= @now { break }

    @put_on_air(@switches.swap_remove(at) else panic("it's one of the keys"), at)
    expect @on_air is :holding or @prepared.swap_remove(@on_air) is not none
    if @on_air is :item(id) {
      @started.push(id)
      if @pending?.id == id { @waiting.retain(each => each != id) } else { @pass(id) }
      @pending = none
    }
  }
}

// --- What it knows of the items ---

pub fn Daemon.program(self, id: Int) -> Program? {
  if @items[id].role is :program(program) { program } else { none }
}

pub fn Daemon.is_live(self, id: Int) -> Bool { @program(id) is some(program) and program.is_live }

pub fn Daemon.is_waiting(self, id: Int) -> Bool { @waiting.has(id) }

pub fn Daemon.has_ended(self, id: Int) -> Bool {
  @empty_rests.has(id) or (@live_ends.get(id) is some(end) and end <= @now)
}

pub fn Daemon.can_air(self, id: Int) -> Bool {
  not @failed.has(@items[id].media) and not @has_ended(id) and not @is_skipped(id)
}

// Viewers have yet to see it, and its media hasn't worked for the whole preroll before its start.
pub fn Daemon.is_late(self, id: Int) -> Bool {
  @fixed_starts.get(id) is some(start)
    and (start >= @now or (@is_held and @on_air == :item(id)))
    and @restored_at.get(@items[id].media) is some(restored)
    and restored + @settings.preroll > start
}

pub fn Daemon.is_skipped(self, id: Int) -> Bool {
  @is_late(id) and not @switches.values().has(:item(id)) and not @is_cut_unseen(id)
}

// It's late, and a take will cut it before it's ready.
fn Daemon.is_cut_unseen(self, id: Int) -> Bool {
  @on_air == :item(id)
    and @pending is some(pending)
    and @prepared.get(:item(id)) is some(asked)
    and pending.at <= asked + @settings.preroll
    and @frames_to_allow(id) >= pending.at - @now
}

pub fn Daemon.is_stale(self, id: Int) -> Bool {
  @items[id].role is :optional(optional)
    and optional.promotes is some(program)
    and program < @items.size
    and (not @waiting[(@waiting.find(id) else -1) + 1..].has(program)
      or @has_ended(program)
      or @rests.has(program))
}

pub fn Daemon.is_still_to_come(self, program: Int) -> Bool {
  program >= @items.size
    or (@is_waiting(program) and not @has_ended(program) and not @rests.has(program))
}

// Returns the items that wait before this one, and those that wait after it.
pub fn Daemon.around(self, id: Int) -> ([Int], [Int]) {
  at = @waiting.find(id) else return (@waiting[..], @waiting[..0])
  (@waiting[..at], @waiting[at + 1..])
}

pub fn Daemon.starts_of(self, ids: [Int]) -> List<Int> {
  ids.filter_map(id => @fixed_starts.get(id))
}

pub fn Daemon.next_fixed_start(self) -> Int? {
  @fixed_starts.values().filter(start => start > @now).min()
}

// Returns the programs that can still air between the same two fixed starts as this item.
pub fn Daemon.programs_beside(self, item: Int) -> List<Int> {
  var block = List<Int>()
  if @on_air is :item(id) { block.push(id) }
  for id in @waiting {
    if @fixed_starts.has(id) {
      if block.has(item) { break }
      block.clear()
    }

    block.push(id)
  }

  block.filter(id => @program(id) is not none and @can_air(id))
}

// Returns the frames of an item that have yet to air, as far as the daemon knows.
pub fn Daemon.frames_left(self, id: Int) -> Int {
  if @live_ends.get(id) is some(end) { return max(end - @turn_of(id), 0) }

  length = @forecasts.get(id) else @items[id].length
  aired = if @on_air == :item(id) { @now - @since } else { 0 }
  max(length - aired, if @is_live(id) { 1 } else { 0 })
}

// Returns the frame from which the plan has an item, or could have it once it's prepared.
pub fn Daemon.turn_of(self, id: Int) -> Int {
  if @on_air == :item(id) { return @now }

  plan = @channel.plan()
  if plan.first_where(slot => slot.source == :item(id)) is some(slot) { return slot.start }

  (before, after) = @around(id)
  earlier = plan.last_where(slot => slot.source is :item(other) and not after.has(other))
  ready = max((@prepared.get(:item(id)) else @now) + @settings.preroll, @now)
  max(max(@starts_of(before).max() else 0, earlier?.end else 0), ready)
}

// A live program with no reported end is planned to last for more than the notice.
pub fn Daemon.frames_to_allow(self, id: Int) -> Int {
  if @live_ends.get(id) is some(end) { return end - @now }

  is_open = @is_live(id) and not @live_ends.has(id)
  max(@frames_left(id), if is_open { @settings.notice + 1 } else { 0 })
}

pub fn start_of(item: Item) -> Int? {
  if item.role is :program(program) { program.fixed_start } else { none }
}

// --- What it knows of the fillers ---

pub fn Daemon.clip(self, media: Int) -> FillerClip {
  clips = @fillers + @withdrawn_fillers
  clips.first_where(clip => clip.media == media) else panic("the library made up a filler")
}

// The filler has failed, or is a stale trailer.
pub fn Daemon.must_leave(self, media: Int) -> Bool {
  @failed.has(media) or (@clip(media).promotes is some(program) and not @is_still_to_come(program))
}

// Its program will have had its turn by the gap before this fixed start, or may have in a stall.
pub fn Daemon.is_stale_before(self, clip: FillerClip, deadline: Int) -> Bool {
  program = clip.promotes else return false
  if program >= @items.size { return false }

  (before, _) = @around(program)
  @may_stall
    or @pending?.id == program
    or @starts_of(before + [program]).all(start => start < deadline)
}

// Returns the first frame at which a filler would be prepared and past its pause, after the planned
// slots.
pub fn Daemon.filler_ready(self, media: Int, planned: [Slot]) -> Int {
  ends = [
    @missed_until,
    @filler_ends.get(media),
    if @on_air == :filler(media) { some(@now) } else { none },
    planned.last_where(slot => slot.source == :filler(media))?.end,
  ]

  pause_end = ends.filter_map(end => end).max().map(end => end + @settings.notice)
  max(@now + @settings.preroll, pause_end else 0)
}

// --- Which calls are valid ---

pub fn Daemon.takes_live_reports(self, id: Int) -> Bool {
  (@on_air == :item(id) or (@is_waiting(id) and not @has_ended(id))) and @is_live(id)
}

pub fn Daemon.can_start_at(self, id: Int, frame: Int) -> Bool {
  (before, after) = @around(id)
  frame >= @now + @settings.preroll
    and @starts_of(before).all(start => start < frame)
    and @starts_of(after).all(start => start > frame)
}

fn Daemon.can_name(self, id: Int?) -> Bool {
  named = id else return true
  @is_waiting(named) and not @has_ended(named)
}

fn Daemon.is_too_soon(self, item: Item) -> Bool {
  start_of(item) is some(start) and start < @now + @settings.preroll
}

// Returns the frame at which the program would be ready, if it can be taken.
pub fn Daemon.take_frame(self, id: Int) -> Int? {
  if not @is_waiting(id) or @program(id) is none or @fixed_starts.has(id) or not @can_air(id) {
    return none
  }

  ready = max((@prepared.get(:item(id)) else @now) + @settings.preroll, @now)
  if @live_ends.get(id) is some(end) and end <= ready { return none }
  if @starts_of(@waiting).any(start => start <= ready) { none } else { ready }
}

// --- Keeping its records ---

// This item has had its turn, and so have all those before it.
pub fn Daemon.pass(edit self, id: Int) {
  if @waiting.find(id) is some(at) { @waiting.remove_range(0, at + 1) }
}

// Keeps the details of a new item, or new details for an old one.
pub fn Daemon.store(edit self, item: Item) {
  if item.id == @items.size { @items.push(item) } else { @items[item.id] = item }
  _ = @forecasts.swap_remove(item.id)
  _ = @fixed_starts.swap_remove(item.id)
  if start_of(item) is some(start) { @fixed_starts[item.id] = start }
}

fn Daemon.put_before(edit self, id: Int, before: Int?) {
  if before == id { return }

  @waiting.retain(each => each != id)
  @waiting.insert(@waiting.find_where(each => before == each) else @waiting.size, id)
}

// Makes the change to the daemon's own records, and returns whether it's valid.
pub fn Daemon.make(edit self, change: Change) -> Bool {
  match change {
    :insert(insertion) => {
      is_valid = @can_name(insertion.before) and not @is_too_soon(insertion.item)
      @store(insertion.item)
      @put_before(insertion.item.id, insertion.before)
      is_valid
    }
    :remove(id) => {
      is_valid = @can_name(id)
      @waiting.retain(each => each != id)
      @removed.add(id)
      _ = @fixed_starts.swap_remove(id)
      is_valid
    }
    :move(move) => {
      if not @can_name(move.id) or not @can_name(move.before) { return false }

      @put_before(move.id, move.before)
      true
    }
    :replace(item) => {
      media = @items.get(item.id)?.media else return false
      is_same = start_of(item) == @fixed_starts.get(item.id) and item.media == media
      @store(item)
      @can_name(item.id) and not @rests.has(item.id) and (is_same or not @is_too_soon(item))
    }
  }
}

// Lets a pending take lapse, or works out the rest that it would now leave.
pub fn Daemon.review_take(edit self) {
  pending = @pending else return
  at = @take_frame(pending.id)
  @pending = at.map(frame => Take { ..pending, at: frame })
  rest = pending.rest else return
  @empty_rests.add(rest)

  cut = at else return
  :item(id) = @on_air else return
  program = @program(id) else return
  is_open = program.is_live and not @live_ends.has(id)
  length =
    @live_ends.get(id).map(end => end - @since) else @forecasts.get(id) else @items[id].length
  if (@since + length <= cut and not is_open) or @failed.has(@items[id].media) { return }

  aired = if @is_cut_unseen(id) and not program.is_live { 0 } else { cut - @since }
  _ = @empty_rests.swap_remove(rest)
  @rests[rest] = if program.is_live { 0 } else { (@rests.get(id) else 0) + aired }
  shortest = program.shortest.map(frames => max(frames - aired, 1))
  @items[rest].length = max(length - aired, 1)
  @items[rest].role = :program(Program { is_live: program.is_live, shortest })

  if @own_reports.has(rest) { return }

  _ = @forecasts.swap_remove(rest)
  _ = @live_ends.swap_remove(rest)
  if @live_ends.get(id) is some(end) { @live_ends[rest] = end }
}

// Until the cut, a report about the program on air is about its rest too. Only a guess can't
// replace the rest's own guess, and nothing replaces an end that has come.
pub fn Daemon.note_report(edit self, id: Int, is_guess: Bool) {
  @own_reports.add(id)
  rest = @pending?.rest else return
  if @on_air != :item(id) { return }

  if @live_ends.get(rest).map(end => end > @now) else (not is_guess) {
    _ = @own_reports.swap_remove(rest)
  }
}
