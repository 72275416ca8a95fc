// Gaps in which some of the fillers are trailers.

import /playout {
  Channel, break_in, broadcast_settings, filler, gap_before, insert, live, move, outline_of,
  recorded, run_to, switch_to, switches_until, trailer,
}
import /src/rotation { FillerClip }
import /src/timeline { ItemId }

// --- Going stale ---

// A film, the news, the weather and a drama, with gaps of 500 at 1,100 and 2,600.
fn two_gaps(clips: [FillerClip], started: [ItemId] = []) -> Channel {
  var channel = Channel(broadcast_settings, 0, started)
  _ = channel.set_fillers(clips)
  _ = channel.append([
    recorded(1, 1000, fixed_start: 100),
    recorded(2, 1000, fixed_start: 1600),
    recorded(3, 1000, fixed_start: 3100),
    recorded(4, 1000, fixed_start: 4100),
  ])
  channel
}

// Writes the switches of that evening, given what's in each gap.
fn evening(first: Str, second: Str) -> Text { "{first}@1100 2@1600 {second}@2600 3@3100 4@4100" }

test "a filler that's a trailer airs only in the gaps before its program" {
  (program, first, second) = each(
    (77, "hold", "hold"),
    (1, "hold", "hold"),
    (2, "f9", "hold"),
    (3, "f9", "f9"),
    (Int.min_value(), "f9", "f9"),
  )
  var channel = two_gaps([trailer(9, 500, program)], started: [77])
  expect outline_of(channel) == "hold@0 1@100 {evening(first, second)} hold@5100"
  expect switches_until(edit channel, 4100) == evening(first, second)
  expect channel.losses().is_empty()
}

test "a trailer isn't played in the time of a program that's left out, or whose media has failed" {
  var channel = two_gaps([trailer(9, 500, 5), trailer(8, 500, 2), filler(7, 500, shortest: 1)])
  _ = channel.edit_order([insert(recorded(5, 501), before: 2)])
  expect outline_of(channel).contains(" 1@100 f8@1100 2@1600 f7@2600 ")
  _ = channel.fail_media(2)
  expect outline_of(channel).contains(" 1@100 f8@1100 f7@1600 hold@2100 f7@2225 ")
}

test "a trailer follows its program when that's added, moved or taken" {
  var channel = two_gaps([trailer(9, 500, 5)])
  _ = channel.edit_order([insert(recorded(5, 100), before: 3)])
  expect outline_of(channel).contains(" f9@1100 2@1600 5@2600 hold@2700 ")
  _ = channel.edit_order([move(5)])
  expect outline_of(channel).contains(evening("f9", "f9"))
  _ = run_to(edit channel, 1000)
  _ = channel.take_program(5, none)
  expect not outline_of(channel).contains("f9")
  _ = channel.fail_media(5)
  expect outline_of(channel).contains(evening("f9", "f9"))
}

test "no filler is a trailer for a program that was interrupted, under either id" {
  var channel = two_gaps([trailer(9, 100, each(1, 6), shortest: 1)])
  _ = run_to(edit channel, 1000)
  _ = break_in(edit channel, recorded(5, 100), rest: 6)
  _ = channel.edit_order([move(6)])
  expect not outline_of(channel).contains("f9")
}

// The trailer for a live match has been on air since 1,100, and it's now 1,200.
fn trailer_on_air() -> Channel {
  var channel = two_gaps([trailer(9, 500, 5), filler(7, 400)])
  _ = channel.append([live(5, 1000)])
  _ = run_to(edit channel, 1200)
  channel
}

test "a trailer on air is cut off if its program ends or is removed, even once it's withdrawn" {
  var channel = trailer_on_air()
  if each(false, true) { _ = channel.set_fillers([filler(7, 400)]) }
  expect outline_of(channel).starts_with("f9@1200 2@1600 ")

  instructions = if each(false, true) {
    channel.end_live(5, 1200)
  } else {
    channel.edit_order([:remove(5)])
  }

  expect instructions.has(switch_to(1200, :filler(7)))
  expect not outline_of(channel).contains("f9")
}

test "a trailer on air plays until its program is taken" {
  var channel = trailer_on_air()
  _ = channel.take_program(5, none)
  expect outline_of(channel).starts_with("f9@1200 5@1250 2@1600 f7@2600 ")
}

test "a filler on air is cut off if it's now said to be for a program that has started" {
  var channel = trailer_on_air()
  _ = channel.set_fillers([trailer(9, 500, 1), filler(7, 400)])
  expect outline_of(channel).starts_with("f7@1200 2@1600 ")
}

test "a trailer that's cut off pauses, even if its clip is now a plain filler" {
  var channel = trailer_on_air()
  _ = channel.set_fillers([filler(9, 500, shortest: 1)])
  _ = channel.end_live(5, 1200)
  expect outline_of(channel).starts_with("hold@1200 f9@1325 2@1600 ")
}

test "another filler is kept prepared once a trailer can't be played before its program" {
  var channel = two_gaps([filler(8, 500), filler(7, 450), trailer(9, 120, 2)])
  _ = run_to(edit channel, 1480)
  expect channel.advance(1481) == [:release(:filler(9)), :prepare(:filler(7))]
  _ = run_to(edit channel, 1600)
  expect channel.fail_media(2).has(switch_to(1600, :filler(7)))
}

// --- Being favored ---

// Airs that evening, in which 7 is Fjord and 8 is Ferry.
fn evening_with(clips: [FillerClip]) -> Text {
  var channel = two_gaps(clips)
  expect channel.losses().is_empty()
  switches_until(edit channel, 4100)
}

test "a trailer is favored over plain fillers, however recently it aired" {
  plain = [filler(7, 500), filler(8, 500)]
  expect evening_with(plain + [trailer(9, 500, 4)]) == evening("f9", "f9")
  expect evening_with(plain + [filler(9, 500)]) == evening("f7", "f8")
}

test "a plain filler that closes the gap beats a trailer that doesn't, or that needs a repeat" {
  expect evening_with([filler(7, 500), trailer(9, 400, 4)]) == evening("f7", "f7")
  expect evening_with([filler(7, 500), trailer(9, 150, 4), trailer(6, 200, 4)])
    == evening("f7", "f7")
}

test "a trailer is shortened to close the gap, but only as far as it permits" {
  expect evening_with([filler(7, 500), trailer(9, 800, 4, shortest: 200)]) == evening("f9", "f9")
  expect evening_with([filler(7, 500), trailer(9, 800, 4, shortest: 600)]) == evening("f7", "f7")
}

test "trailers take turns, even for a program that isn't in the running order" {
  expect evening_with([filler(7, 500), trailer(9, 500, 4), trailer(6, 500, 88)])
    == evening("f9", "f6")
}

test "a trailer whose media has failed is skipped until it's restored, and isn't a loss" {
  var channel = two_gaps([filler(7, 500), filler(8, 500), trailer(9, 500, 4)])
  _ = run_to(edit channel, 500)
  expect switches_until(edit channel, 2000, channel.fail_media(9)) == "f7@1100 2@1600"
  expect channel.losses().is_empty()
  expect switches_until(edit channel, 4100, channel.restore_media(9)) == "f9@2600 3@3100 4@4100"
  expect channel.losses().is_empty()
}

test "a trailer is favored only until its program, and leaves the plain fillers their turns" {
  expect evening_with([filler(7, 500), filler(8, 500), trailer(9, 500, 2)]) == evening("f9", "f7")
}

// Returns the switches up to the news, if that live program ends at `opens` without warning.
fn sudden_gap(news: Int, clips: [FillerClip], opens: Int = 1100) -> Text {
  var channel = gap_before(news, clips, is_live: true)
  _ = run_to(edit channel, opens)
  switches_until(edit channel, news, channel.end_live(1, opens))
}

test "a trailer opens a sudden gap if it ties for the shortest filler, and otherwise comes next" {
  expect sudden_gap(2000, [filler(7, 500), trailer(9, 500, 2)], opens: 1500) == "f9@1500 2@2000"
  expect sudden_gap(2000, [filler(7, 300), filler(8, 500), trailer(9, 500, 2)], opens: 1200)
    == "f7@1200 f9@1500 2@2000"
}

test "a trailer isn't kept prepared if it's stale, or in place of a filler that fits more gaps" {
  expect sudden_gap(2000, [filler(7, 500), trailer(9, 100, 1)], opens: 1500) == "f7@1500 2@2000"
  expect sudden_gap(2000, [filler(7, 500, shortest: 100), trailer(9, 100, 2)], opens: 1850)
    == "f7@1850 2@2000"
}

// --- Taking turns ---

test "a trailer waits for the next round, even after its pause" {
  var channel = gap_before(3500, [filler(7, 500), filler(8, 500), trailer(9, 500, 2)], opens: 1000)
  expect switches_until(edit channel, 3500) == "f9@1000 f7@1500 f8@2000 f9@2500 f7@3000 2@3500"
}

test "a trailer gives up its second turn if that closes the gap, and still comes first" {
  var channel = gap_before(2750, [filler(7, 500), filler(8, 450), trailer(9, 300, 2)], opens: 1000)
  expect switches_until(edit channel, 2750) == "f9@1000 f7@1300 f8@1800 f7@2250 2@2750"
}

test "fillers take turns in a long gap, with the trailers first in each round" {
  clips = [filler(7, 3000), filler(8, 3000), trailer(20, 500, 2), trailer(21, 500, 2)]
  (news, last_round) = each((16_100, "f20@15100 f21@15600"), (18_100, "f7@15100"))
  var channel = gap_before(news, clips)
  expect switches_until(edit channel, news)
    == "f20@1100 f21@1600 f7@2100 f8@5100 f20@8100 f21@8600 f7@9100 f8@12100 {last_round} 2@{news}"
}

test "a plain filler that opens a sudden gap has had its turn in the first round" {
  expect sudden_gap(3500, [filler(7, 300), filler(8, 500), trailer(9, 400, 2)])
    == "f7@1100 f9@1400 f8@1800 f9@2300 f7@2700 f8@3000 2@3500"
}

// --- Exact fits ---

test "a trailer doesn't crowd out the exact fit of a gap that's too long to search" {
  var channel = gap_before(301_000, [filler(7, 300_000), trailer(9, 500, 2)], opens: 1000)
  expect outline_of(channel).contains(" f7@1000 2@301000 ")
}

test "trailers loop if only they can close a gap of less than two rounds" {
  var channel = gap_before(3100, [filler(8, 1700), trailer(20, 500, 2), trailer(21, 500, 2)])
  expect switches_until(edit channel, 3100) == "f20@1100 f21@1600 f20@2100 f21@2600 2@3100"
}

test "a trailer that opens a sudden gap doesn't spoil its exact fit" {
  clips = [
    filler(7, 400),
    filler(8, 700),
    FillerClip { media: 9, length: 400, promotes: each(none, some(2)) },
  ]
  expect not sudden_gap(3700, clips).contains("hold")
}

test "a trailer doesn't spoil an exact fit that plain fillers only find during the gap" {
  clips = [
    filler(7, 800),
    FillerClip { media: 9, length: 500, promotes: each(none, some(2)) },
    filler(8, 600),
  ]
  var channel = gap_before(3200, clips)
  _ = channel.append([recorded(3, 1000, fixed_start: 92_000)])
  expect switches_until(edit channel, 3200) == "f7@1100 f9@1900 f7@2400 2@3200"
}

test "a trailer doesn't spoil an exact fit that turns on which filler is pausing" {
  (clips, news): (List<FillerClip>, Int) = each(
    ([filler(7, 600), trailer(8, 850, 2), trailer(9, 400, 2)], 5000),
    ([trailer(7, 50, 2), filler(8, 450), trailer(9, 700, 2)], 3900),
    (
      [filler(5, 100), filler(6, 600), filler(7, 300), trailer(8, 100, 2), trailer(9, 500, 2)],
      3100,
    ),
  )
  var channel = gap_before(news, clips)
  expect not switches_until(edit channel, news).contains("hold")
  expect not sudden_gap(news, clips).contains("hold")
}

test "a trailer doesn't spoil an exact fit for which the first rounds have to be shortened" {
  clips = [trailer(9, 125, 2), filler(7, 375), filler(8, 650, shortest: 625)]
  var channel = gap_before(4850, clips)
  expect not switches_until(edit channel, 4850).contains("hold")
}

// --- Time that plain fillers give up ---

fn ferry_and_ten_trailers() -> List<FillerClip> {
  [filler(8, 7500, shortest: 250)] + List.filled_by(10, i => trailer(20 + i, 750, 2))
}

test "a long filler gives up time to the trailers" {
  (news, last) = each((4100, 23), (4101, 8))
  var channel = gap_before(news, ferry_and_ten_trailers())
  expect switches_until(edit channel, news) == "f20@1100 f21@1850 f22@2600 f{last}@3350 2@{news}"
}

test "a long filler that opens a sudden gap gives up time to the trailers" {
  expect sudden_gap(4100, ferry_and_ten_trailers()) == "f8@1100 f20@1850 f21@2600 f22@3350 2@4100"
}

test "a long filler on air gives up time to trailers that are added" {
  var channel = gap_before(4100, [filler(8, 7500, shortest: 250)])
  _ = run_to(edit channel, 2000)
  expect switches_until(edit channel, 4100, channel.set_fillers(ferry_and_ten_trailers()))
    == "f20@2600 f21@3350 2@4100"
}

test "a filler of hours gives up time to a trailer, in a gap that's too long to search" {
  expect sudden_gap(300_000, [filler(8, 400_000, shortest: 250), trailer(9, 500, 2)])
    == "f8@1100 f9@299500 2@300000"
}
