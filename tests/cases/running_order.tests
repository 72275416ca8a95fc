// Items that air in their order, fixed starts that an operator changes, and the list of losses.

import /playout {
  Channel, Settings, channel_with, optional, outline_of, recorded, run_to, settings, ski_day,
  ski_ends_at, switch_to,
}
import /src/cues { Switch }
import /src/schedule { Loss }
import /src/timeline { end_of_time }

// --- The order and the clock ---

test "a new channel holds until its first item is ready" {
  var channel = Channel(settings, 1000, [])
  expect channel.append([optional(1, 20), recorded(2, 100)]) == [
    :prepare(:item(1)),
    :prepare(:item(2)),
    switch_to(1000, :holding),
    switch_to(1005, :item(1)),
  ]
  expect outline_of(channel) == "hold@1000 1@1005 2@1025 hold@1125"
}

test "a switch is given with its notice" {
  var channel = channel_with([recorded(1, 100, fixed_start: 10), recorded(2, 50)])
  expect not run_to(edit channel, 99).has(switch_to(110, :item(2)))
  expect channel.advance(100).has(switch_to(110, :item(2)))
}

test "items that are added don't disturb what's on air" {
  var channel = channel_with([recorded(1, 100, fixed_start: 10)])
  _ = run_to(edit channel, 50)
  _ = channel.append([optional(2, 30), recorded(3, 50, fixed_start: 120)])
  expect outline_of(channel) == "1@50 hold@110 3@120 hold@170"
}

test "a trailer airs only before its program" {
  var channel = Channel(settings, 0, [77])
  _ = channel.append([
    optional(1, 10, promotes: 77),
    optional(2, 10, promotes: 3),
    recorded(3, 100),
    optional(4, 10, promotes: 3),
    optional(5, 10, promotes: 88),
  ])
  expect outline_of(channel) == "hold@0 2@5 3@15 5@115 hold@125"

  _ = run_to(edit channel, 120)
  _ = channel.append([optional(6, 10, promotes: 3), recorded(7, 10)])
  expect outline_of(channel) == "5@120 7@125 hold@135"
}

test "a daemon that was stalled is told what should be on air" {
  var channel = channel_with([recorded(1, 100), recorded(2, 50), recorded(3, 50, fixed_start: 200)])
  instructions = channel.advance(220)
  expect instructions.has(:prepare(:item(3))) and instructions.last() == switch_to(200, :item(3))
  expect channel.advance(221).is_empty()
}

test "bad numbers are refused" {
  expect Channel(Settings { ..settings, preroll: each(-1, 10) }, 0, []) fails :bad_settings
  expect Channel(Settings { ..settings, horizon: 9 }, 0, []) fails :bad_settings
  expect Channel(settings, -1, []) fails :bad_frame

  var channel = Channel(settings, 100, [])
  expect channel.advance(99) fails :clock_went_back
  expect channel.advance(end_of_time) fails :bad_frame
  expect channel.append([recorded(1, 10, fixed_start: 104)]) fails :too_soon(1)
}

// --- An operator's fixed starts ---

test "an operator can hold the news at the last moment, and the magazine comes back" {
  var channel = ski_day()
  _ = run_to(edit channel, each(449, 450))
  expect channel.set_fixed_start(5, 600).has(:cancel(Switch { at: 450, source: :item(5) }))
  expect ski_ends_at(edit channel, 500) == "4@500 5@600 hold@700"
}

test "an operator can let the news wait for the skiing" {
  var channel = ski_day()
  _ = channel.set_fixed_start(5, none)
  expect ski_ends_at(edit channel, 1000) == "2@1000 3@1020 4@1040 5@1140 hold@1240"
}

test "a trailer that's on air is cut before a program is" {
  var channel = channel_with([optional(1, 50), recorded(2, 100, shortest: 10), recorded(3, 10)])
  _ = run_to(edit channel, 20)
  _ = channel.set_fixed_start(3, 130)
  expect outline_of(channel) == "1@20 2@30 3@130 hold@140"
  _ = channel.set_fixed_start(3, 119)
  expect outline_of(channel) == "2@20 3@119 hold@129"
}

test "an order that can't be carried out is refused" {
  var channel = ski_day()
  _ = run_to(edit channel, 100)
  expect channel.set_fixed_start(1, 200) fails :already_started(1)
  expect channel.set_fixed_start(2, 200) fails :not_a_program(2)
  expect channel.set_fixed_start(4, 450) fails :out_of_order(4)
  expect channel.set_fixed_start(5, 104) fails :too_soon(5)
  expect channel.set_fixed_start(5, end_of_time) fails :bad_frame
  expect channel.set_fixed_start(6, 200) fails :unknown_item(6)
}

// --- Losses ---

test "the operator can see what will be lost, and why" {
  var channel = ski_day()
  expect channel.losses().is_empty()

  _ = run_to(edit channel, 100)
  _ = channel.append([optional(6, 20, promotes: 5)])
  _ = channel.fail_media(3)
  _ = channel.expect_live(1, 350)
  expect channel.losses() == [
    Loss { id: 2, frames: 0, reason: :no_time },
    Loss { id: 3, frames: 0, reason: :failed_media },
    Loss { id: 4, frames: 90, reason: :no_time },
    Loss { id: 6, frames: 0, reason: :stale_trailer },
  ]

  _ = channel.expect_live(1, 500)
  expect channel.losses()[0] == Loss { id: 1, frames: 440, reason: :no_time }
}
