// Live programs that overrun, and the reports of their ends.

import /playout {
  channel_with, live, optional, outline_of, recorded, run_to, ski_day, ski_ends_at, switch_to,
}
import /src/cues { Switch }
import /src/schedule { Loss }
import /src/timeline { end_of_time }

// --- Overruns ---

test "an overrun costs trailers, then the magazine's end, then the magazine" {
  for (end, outline) in [
    (310, "2@310 3@330 4@350 5@450 hold@550"),
    (311, "2@311 4@331 hold@431 5@450 hold@550"),
    (331, "4@331 hold@431 5@450 hold@550"),
    (351, "4@351 5@450 hold@550"),
    (390, "4@390 5@450 hold@550"),
    (391, "hold@391 5@450 hold@550"),
  ] {
    var channel = ski_day()
    expect ski_ends_at(edit channel, end) == outline
  }
}

test "the news cuts skiing that never ends, and the switch is given with full notice" {
  var channel = ski_day()
  expect not run_to(edit channel, 439).any(instruction => instruction is :switch_to(_))
  expect channel.advance(440) == [switch_to(450, :item(5))]
  expect run_to(edit channel, 451).is_empty()
  expect channel.end_live(1, 451) fails :already_over(1)
}

test "skiing that may be cut is, in time to save the magazine" {
  var channel = ski_day(ski_shortest: 300)
  _ = run_to(edit channel, 379)
  expect channel.advance(380).has(switch_to(390, :item(4)))
  _ = run_to(edit channel, 390)
  expect outline_of(channel) == "4@390 5@450 hold@550"
}

test "skiing isn't cut for a program until that program can air" {
  (program, outline) = each(
    (recorded(2, 296), "1@100 3@400 hold@450"),
    (recorded(2, 295), "1@100 2@105 3@400 hold@450"),
    (recorded(2, 300, shortest: 298), "1@100 3@400 hold@450"),
    (live(2, 300), "1@100 2@105 3@400 hold@450"),
  )
  var channel = channel_with([live(1, 500, shortest: 50, fixed_start: 10)])
  _ = run_to(edit channel, 100)
  _ = channel.append([program, recorded(3, 50, fixed_start: 400)])
  expect outline_of(channel) == outline
}

// --- Ends and forecasts ---

test "an end that's still to come can be taken back" {
  var channel = ski_day()
  _ = run_to(edit channel, 200)
  expect channel.end_live(1, 208) == [switch_to(208, :item(2))]
  expect channel.expect_live(1, 300) == [:cancel(Switch { at: 208, source: :item(2) })]
}

test "an end that's reported late takes effect at once" {
  var channel = ski_day()
  _ = run_to(edit channel, 200)
  expect channel.end_live(1, 3).has(switch_to(200, :item(2)))
}

test "a forecast drops a trailer that comes before the live program" {
  var channel = channel_with([optional(1, 20), live(2, 70), recorded(3, 50, fixed_start: 100)])
  _ = channel.expect_live(2, 90)
  expect outline_of(channel) == "hold@0 2@5 hold@95 3@100 hold@150"
}

test "a live program that's expected to run into the news still goes on air" {
  var channel = channel_with([recorded(1, 20), live(2, 70), recorded(3, 50, fixed_start: 100)])
  _ = channel.expect_live(2, 500)
  expect outline_of(channel) == "hold@0 1@5 2@25 3@100 hold@150"
}

test "a live program that ends before its turn is skipped" {
  var channel = channel_with([recorded(1, 50), live(2, 70), recorded(3, 50)])
  expect channel.end_live(2, 1) fails :not_on_air(2)
  _ = channel.end_live(2, 0)
  expect outline_of(channel) == "hold@0 1@5 3@55 hold@105"
  expect channel.expect_live(2, 70) fails :already_over(2)
  expect channel.end_live(1, 0) fails :not_live(1)
  expect channel.end_live(9, 0) fails :unknown_item(9)
}

test "a trailer doesn't air for a live program that has ended before its turn" {
  (now, outline, frames) = each((20, "1@20 4@55 hold@105", 0), (60, "hold@60 4@65 hold@115", 5))
  var channel =
    channel_with([recorded(1, 50), optional(2, 20, promotes: 3), live(3, 70), recorded(4, 50)])
  _ = run_to(edit channel, now)
  _ = channel.end_live(3, now)
  expect channel.plan().all(slot => slot.source != :item(2))
  expect channel.losses() == [Loss { id: 2, frames, reason: :stale_trailer }]
  expect outline_of(channel) == outline
}

test "a live program runs on through a stall of any length" {
  var channel = channel_with([live(1, 50), recorded(2, 50)])
  _ = channel.advance(1 << 40)
  expect channel.plan()[0].source == :item(1)
  _ = channel.advance(end_of_time - 1)
  expect outline_of(channel) == "1@{end_of_time - 1}"
}
