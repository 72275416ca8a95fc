// The helpers that the examples in tests/cases/ share.

import ./src/cues { Switch }
import ./src/edits { Insertion, Move }
import ./src/items { Optional, Program }
import ./src/timeline { Frame, Source }

// --- What the daemon gives ---

// In these tests an item's media has the item's own number.
pub fn recorded(id: ItemId, length: Int, shortest: Int? = none, fixed_start: Int? = none) -> Item {
  Item { id, media: id, length, role: :program(Program { shortest, fixed_start }) }
}

pub fn live(id: ItemId, length: Int, shortest: Int? = none, fixed_start: Int? = none) -> Item {
  Item { id, media: id, length, role: :program(Program { is_live: true, shortest, fixed_start }) }
}

pub fn optional(id: ItemId, length: Int, promotes: ItemId? = none, priority: u8 = 0) -> Item {
  Item { id, media: id, length, role: :optional(Optional { promotes, priority }) }
}

pub fn filler(media: Int, length: Int, shortest: Int? = none) -> FillerClip {
  FillerClip { media, length, shortest }
}

pub fn trailer(media: Int, length: Int, promotes: ItemId, shortest: Int? = none) -> FillerClip {
  FillerClip { media, length, shortest, promotes }
}

pub fn insert(item: Item, before: ItemId? = none) -> Change { :insert(Insertion { item, before }) }

pub fn move(id: ItemId, before: ItemId? = none) -> Change { :move(Move { id, before }) }

pub fn on_media(item: Item, media: MediaId) -> Item { Item { ..item, media } }

// --- What it gets back ---

pub fn switch_to(at: Frame, source: Source) -> Instruction { :switch_to(Switch { at, source }) }

// Writes a source and the frame at which it starts. A filler's number has an f.
fn label(source: Source, start: Frame) -> Text {
  match source {
    :holding => "hold@{start}"
    :item(id) => "{id}@{start}"
    :filler(media) => "f{media}@{start}"
  }
}

pub fn outline_of(channel: Channel) -> Text {
  channel.plan().map(slot => label(slot.source, slot.start)).join(" ")
}

// --- Running a channel ---

// Advances a frame at a time, and returns all the instructions.
pub fn run_to(edit channel: Channel, end: Int) -> List<Instruction> {
  var instructions = List<Instruction>()
  for now in channel.schedule.now() + 1..=end { instructions.append(channel.advance(now)) }
  instructions
}

// Carries out these instructions and those up to `end`, and writes the switches that are made.
pub fn switches_until(edit channel: Channel, end: Int, instructions: [Instruction] = []) -> Text {
  var switches = List<Switch>()
  for instruction in instructions + run_to(edit channel, end) {
    if instruction is :switch_to(switch) { switches.push(switch) }
    if instruction is :cancel(switch) { switches.retain(each => each != switch) }
  }

  switches.map(switch => label(switch.source, switch.at)).join(" ")
}

pub fn ski_ends_at(edit channel: Channel, end: Int) -> Text {
  _ = run_to(edit channel, end)
  _ = channel.end_live(1, end)
  outline_of(channel)
}

// It's inserted at the end, and taken.
pub fn break_in(edit channel: Channel, flash: Item, rest: ItemId? = none) -> List<Instruction> {
  channel.edit_order([insert(flash)]) + channel.take_program(flash.id, rest)
}

// --- Evenings ---

pub const settings = Settings { preroll: 5, notice: 10, horizon: 1000 }

pub const broadcast_settings = Settings { preroll: 50, notice: 125, horizon: 90_000 }

pub fn channel_with(items: [Item]) -> Channel {
  var channel = Channel(settings, 0, [])
  _ = channel.append(items)
  channel
}

// Skiing from 10, two trailers, a magazine that may lose 40 frames, and the news at 450, with no
// slack.
pub fn ski_day(ski_shortest: Int? = none) -> Channel {
  channel_with([
    live(1, 300, ski_shortest, fixed_start: 10),
    optional(2, 20, priority: 1),
    optional(3, 20),
    recorded(4, 100, shortest: 60),
    live(5, 100, fixed_start: 450),
  ])
}

// A film from 100, a trailer, the magazine that it's for, and the news at 10,000.
pub fn film_night(now: Int) -> Channel {
  var channel = Channel(broadcast_settings, 0, [])
  _ = channel.append([
    recorded(1, 6000, fixed_start: 100),
    optional(2, 500, promotes: 3),
    recorded(3, 3000, shortest: 2000),
    live(4, 5000, fixed_start: 10_000),
  ])
  _ = run_to(edit channel, now)
  channel
}

pub const after_the_film = "2@6100 3@6600 hold@9600 4@10000 hold@15000"

// Skiing that never ends, the news at 10,000, a magazine and a film. The news's media fails at
// `failure`, and it's then frame `now`.
pub fn news_blip(
  failure: Int,
  now: Int,
  news: Item = live(2, 45_000, fixed_start: 10_000),
) -> Channel {
  var channel = Channel(broadcast_settings, 0, [])
  _ = channel.append([
    live(1, 5000, fixed_start: 100),
    news,
    recorded(3, 6000),
    recorded(4, 9000, fixed_start: 62_000),
  ])
  _ = run_to(edit channel, failure)
  _ = channel.fail_media(2)
  _ = run_to(edit channel, now)
  channel
}

// Filler 7 has been on air since frame 50, and it's now frame 500.
pub fn long_filler_on_air(shortest: Int?, items: [Item]) -> Channel {
  var channel = Channel(broadcast_settings, 0, [])
  _ = channel.set_fillers([filler(7, 3000, shortest)])
  _ = channel.append(items)
  _ = run_to(edit channel, 500)
  channel
}

// Program 1 is fixed at 100, and the news is program 2. A recording leaves a gap from `opens`, and
// a live program is expected to last until the news.
pub fn gap_before(
  news: Int,
  clips: [FillerClip],
  opens: Int = 1100,
  is_live: Bool = false,
) -> Channel {
  var channel = Channel(broadcast_settings, 0, [])
  _ = channel.set_fillers(clips)
  first = if is_live {
    live(1, news - 100, fixed_start: 100)
  } else {
    recorded(1, opens - 100, fixed_start: 100)
  }

  _ = channel.append([first, recorded(2, 1000, fixed_start: news)])
  channel
}
