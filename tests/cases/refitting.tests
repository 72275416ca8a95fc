// What a later call may change in a gap that has been fitted.

import /playout {
  channel_with, filler, gap_before, optional, outline_of, recorded, run_to, switches_until, trailer,
}
import /src/rotation { FillerClip }

// --- Unrelated calls ---

test "a trailer doesn't repeat after a call that has nothing to do with its gap" {
  clips = [filler(7, 500), filler(8, 500), trailer(9, 500, 2)]
  is_reported = each(true, false)
  var channel = gap_before(2600, clips)
  if not is_reported { _ = channel.append([recorded(3, 1000, fixed_start: 91_800)]) }
  var instructions = run_to(edit channel, 1800)
  if is_reported { instructions += channel.fail_media(99) }
  expect switches_until(edit channel, 2600, instructions) == "f9@1100 f7@1600 f8@2100 2@2600"
}

test "a plain filler doesn't repeat because it's the one that's kept prepared" {
  clips = [filler(6, 200, shortest: 100), filler(7, 300), filler(8, 600), filler(9, 200)]
  var channel = gap_before(2400, clips)
  instructions = run_to(edit channel, 1600) + channel.fail_media(99)
  expect switches_until(edit channel, 2400, instructions)
    == "f6@1100 f7@1300 f8@1600 f9@2200 2@2400"
}

test "a gap keeps its exact fit when a distant program comes within the horizon" {
  lengths = [1200, 1000, 800, 900, 200, 1100]
  clips = List.filled_by(6, i => filler(10 + i, lengths[i]))
  var channel = gap_before(4800, clips)
  if each(false, true) { _ = channel.append([recorded(3, 1000, fixed_start: 93_450)]) }
  expect not switches_until(edit channel, 4800).contains("hold")
}

test "an unrelated call brings back a dropped optional item only if its gap is no worse for that" {
  (clips, outline): (List<FillerClip>, Str) = each(
    ([filler(7, 50)], "2@20 f7@55 4@105 hold@155"),
    ([filler(7, 50, shortest: 10)], "2@20 3@55 f7@75 4@105 hold@155"),
  )

  // The optional item is dropped for a program that's left out, and then misses its turn.
  var channel = channel_with([
    recorded(1, 500),
    recorded(2, 50),
    optional(3, 20),
    recorded(4, 50, fixed_start: 105),
  ])
  _ = channel.set_fillers(clips)
  _ = run_to(edit channel, 20)
  expect outline_of(channel) == "2@20 f7@55 4@105 hold@155"

  for _ in 0..2 { _ = channel.fail_media(99) }
  expect outline_of(channel) == outline

  _ = channel.set_fixed_start(4, 110)
  expect outline_of(channel).starts_with("2@20 3@55 ")
}

// --- Fillers that are given again ---

test "a filler that has aired in a gap is a repeat there, even if the fillers are given again" {
  clips = [filler(7, 500), filler(8, 500), filler(9, 500), filler(6, 500)]
  var channel = gap_before(2100, clips)
  _ = run_to(edit channel, 1800)
  instructions = channel.set_fillers(clips) + channel.set_fixed_start(2, 3100)
  expect switches_until(edit channel, 3100, instructions) == "f9@2100 f6@2600 2@3100"
}

test "a filler that's added during a gap joins the present round" {
  clips = [filler(7, 500), filler(8, 500)]
  var channel = gap_before(5100, clips)
  instructions = run_to(edit channel, 2800) + channel.set_fillers(clips + [filler(9, 500)])
  expect switches_until(edit channel, 5100, instructions)
    == "f7@1100 f8@1600 f7@2100 f8@2600 f9@3100 f7@3600 f8@4100 f9@4600 2@5100"
}

test "the list's order holds afresh for the next gap, if the fillers are given again" {
  (is_given_again, second) = each((false, 8), (true, 7))
  clips = [filler(7, 500), filler(8, 500)]
  var channel = gap_before(1600, clips)
  _ = channel.append([recorded(3, 1000, fixed_start: 3100)])
  var instructions = run_to(edit channel, 2000)
  if is_given_again { instructions += channel.set_fillers(clips) }
  expect switches_until(edit channel, 3100, instructions) == "f7@1100 2@1600 f{second}@2600 3@3100"
}
