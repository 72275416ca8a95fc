import ./src/cues { Switch }
import ./src/items { Optional, Program }
import ./src/timeline { Frame, Source }

// In these tests an item's media has the item's own number.
fn recorded(id: ItemId, length: Int, shortest: Int? = none, fixed_start: Int? = none) -> Item {
  Item { id, media: id, length, role: :program(Program { shortest, fixed_start }) }
}

fn optional(id: ItemId, length: Int, promotes: ItemId? = none, priority: u8 = 0) -> Item {
  Item { id, media: id, length, role: :optional(Optional { promotes, priority }) }
}

const settings = Settings { preroll: 5, notice: 10 }

fn channel_with(items: [Item]) -> Channel {
  var channel = Channel(settings, 0, [])
  _ = channel.append(items)
  channel
}

// Advances a frame at a time, and returns all the instructions.
fn Channel.run_to(edit self, end: Int) -> List<Instruction> {
  var instructions = List<Instruction>()
  for now in @schedule.now() + 1..=end { instructions.append(@advance(now)) }
  instructions
}

// Writes the plan as each source and the frame at which it starts. A filler's number has an f.
fn Channel.outline(self) -> Text {
  parts = @plan().map(slot => match slot.source {
    :holding => "hold@{slot.start}"
    :item(id) => "{id}@{slot.start}"
    :filler(media) => "f{media}@{slot.start}"
  })

  parts.join(" ")
}

fn switch_to(at: Frame, source: Source) -> Instruction { :switch_to(Switch { at, source }) }

test "a new channel holds until its first item is ready" {
  var channel = Channel(settings, 1000, [])
  expect channel.append([optional(1, 20), recorded(2, 100)])
    == [:prepare(:item(1)), switch_to(1000, :holding), switch_to(1005, :item(1))]
  expect channel.outline() == "hold@1000 1@1005 2@1025 hold@1125"
}

test "a switch is given with its notice" {
  var channel = channel_with([recorded(1, 100, fixed_start: 10), recorded(2, 50)])
  expect not channel.run_to(99).has(switch_to(110, :item(2)))
  expect channel.advance(100).has(switch_to(110, :item(2)))
}

test "items that are added don't disturb what's on air" {
  var channel = channel_with([recorded(1, 100, fixed_start: 10)])
  _ = channel.run_to(50)
  _ = channel.append([optional(2, 30), recorded(3, 50, fixed_start: 120)])
  expect channel.outline() == "1@50 hold@110 3@120 hold@170"
}

test "a trailer airs only before its program" {
  var channel = Channel(settings, 0, [77])
  _ = channel.append([
    optional(1, 10, promotes: 77),
    optional(2, 10, promotes: 3),
    recorded(3, 100),
    optional(4, 10, promotes: 3),
    optional(5, 10, promotes: 88),
  ])
  expect channel.outline() == "hold@0 2@5 3@15 5@115 hold@125"

  _ = channel.run_to(120)
  _ = channel.append([optional(6, 10, promotes: 3), recorded(7, 10)])
  expect channel.outline() == "5@120 7@125 hold@135"
}

test "a daemon that was stalled is told what should be on air" {
  var channel = channel_with([recorded(1, 100), recorded(2, 50), recorded(3, 50, fixed_start: 200)])
  instructions = channel.advance(220)
  expect instructions.has(:prepare(:item(3))) and instructions.last() == switch_to(200, :item(3))
  expect channel.advance(221).is_empty()
}

test "bad numbers are refused" {
  expect Channel(Settings { preroll: each(-1, 10), notice: 10 }, 0, []) fails :bad_settings
  expect Channel(settings, -1, []) fails :bad_frame

  var channel = Channel(settings, 100, [])
  expect channel.advance(99) fails :clock_went_back
  expect channel.advance(end_of_time) fails :bad_frame
  expect channel.append([recorded(1, 10, fixed_start: 104)]) fails :too_soon(1)
}
