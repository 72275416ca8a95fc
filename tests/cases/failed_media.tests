// Media that fails, and programs that join late once it is restored.

import /playout {
  channel_with, filler, live, news_blip, optional, outline_of, recorded, run_to, ski_day,
  ski_ends_at, switch_to, switches_until,
}
import /src/cues { Switch }
import /src/items { Item }
import /src/rotation { FillerClip }
import /src/schedule { Loss }

// --- Failures ---

test "media that fails on air is replaced at once, and the news stays put" {
  var channel = ski_day()
  _ = channel.set_fillers([filler(7, 500, shortest: 10)])
  _ = run_to(edit channel, 100)
  expect channel.fail_media(1).has(switch_to(100, :item(2)))
  expect outline_of(channel) == "2@100 3@120 4@140 f7@240 5@450 hold@550"

  _ = run_to(edit channel, 300)
  expect channel.fail_media(7).has(switch_to(300, :holding))
  expect outline_of(channel) == "hold@300 5@450 hold@550"
}

test "a trailer that fails doesn't leave the program after it unprepared" {
  var channel = channel_with([live(1, 50), optional(2, 20), recorded(3, 100)])
  _ = run_to(edit channel, 30)
  _ = channel.fail_media(2)
  expect ski_ends_at(edit channel, 30) == "3@30 hold@130"
}

test "trailers that aren't ready are waited for, if the holding picture would come up anyway" {
  (clips, outline): (List<FillerClip>, Str) =
    each(([], "1@58 hold@60 3@63 4@93 hold@123 "), ([filler(7, 90)], "1@58 f7@60 "))
  var channel = channel_with([
    recorded(1, 50, fixed_start: 10),
    optional(2, 30),
    optional(3, 30),
    optional(4, 30),
    recorded(5, 50, fixed_start: 150),
  ])
  _ = channel.set_fillers(clips)
  _ = run_to(edit channel, 58)
  _ = channel.fail_media(2)
  expect outline_of(channel) == outline + "5@150 hold@200"
}

test "a program that fails gives its time back to the trailers" {
  var channel = ski_day()
  _ = channel.expect_live(1, 350)
  expect outline_of(channel) == "hold@0 1@10 4@360 5@450 hold@550"
  _ = channel.fail_media(4)
  expect outline_of(channel) == "hold@0 1@10 2@360 3@380 hold@400 5@450 hold@550"
  _ = channel.restore_media(4)
  expect outline_of(channel) == "hold@0 1@10 4@360 5@450 hold@550"
}

test "a fixed start holds when its own media has failed" {
  var channel = channel_with([live(1, 50), recorded(2, 50, fixed_start: 100), recorded(3, 50)])
  _ = channel.fail_media(2)
  _ = run_to(edit channel, 96)
  expect outline_of(channel) == "1@96 3@100 hold@150"

  _ = run_to(edit channel, 101)
  _ = channel.restore_media(2)
  expect outline_of(channel) == "3@101 hold@150"
}

// --- Joining late ---

test "the news joins late if its feed comes back within the preroll" {
  var channel = news_blip(failure: 9970, now: 9980)
  expect channel.restore_media(2) == [
    :cancel(Switch { at: 10_020, source: :item(3) }),
    :release(:item(3)),
    :prepare(:item(2)),
    switch_to(10_030, :item(2)),
  ]
  expect outline_of(channel) == "1@9980 hold@10000 2@10030 3@55000 hold@61000 4@62000 hold@71000"

  // It's among the losses before its start, during the wait and on air.
  expect run_to(edit channel, each(9980, 10_010, 10_030, 20_000)).all(given => given is :prepare(_))
  expect channel.losses().last() == Loss { id: 2, frames: 44_970, reason: :failed_media }
}

test "the news is on time if its feed has worked for the whole preroll" {
  var channel = news_blip(failure: 9000, now: 9950)
  expect switches_until(edit channel, 11_000, channel.restore_media(2)) == "2@10000"
  expect channel.losses().is_empty()
}

test "the news can be joined until its start has aired with the feed failed" {
  (now, switches) = each((10_000, "hold@10000 2@10050"), (10_001, ""))
  var channel = news_blip(failure: 9000, now)
  expect switches_until(edit channel, 11_000, channel.restore_media(2)) == switches
  expect channel.plan()[0].source == :item(if now == 10_000 { 2 } else { 3 })
}

test "the news is over if its feed fails again during the wait" {
  var channel = news_blip(failure: 9970, now: 9980)
  var instructions = channel.restore_media(2) + run_to(edit channel, 10_010)
  instructions.append(channel.fail_media(2))
  expect channel.losses() == [Loss { id: 2, frames: 0, reason: :failed_media }]

  instructions.append(run_to(edit channel, 10_011))
  instructions.append(channel.restore_media(2))
  expect switches_until(edit channel, 11_000, instructions) == "3@10051"
}

test "a program that would be over before it's ready is skipped, and its media is restored" {
  (length, outline, frames) = each(
    (40, "3@10000 hold@16000", 0),
    (50, "3@10000 hold@16000", 0),
    (51, "hold@10000 2@10050 3@10051 hold@16051", 1),
  )
  var channel = news_blip(failure: 9000, now: 10_000, recorded(2, length, fixed_start: 10_000))
  _ = channel.append([Item { ..recorded(5, 100), media: 2 }])
  _ = channel.restore_media(2)
  expect outline_of(channel) == outline + " 4@62000 5@71000 hold@71100"
  expect channel.losses().last() == Loss { id: 2, frames, reason: :failed_media }
}

test "a late program that the next fixed start would cut first comes back if that start is moved" {
  var channel = news_blip(failure: 9000, now: 9980)
  _ = channel.set_fixed_start(3, 10_030)
  _ = channel.restore_media(2)
  expect outline_of(channel).starts_with("1@9980 hold@10000 3@10030 ")

  _ = run_to(edit channel, 9990)
  _ = channel.set_fixed_start(3, 20_000)
  expect outline_of(channel).starts_with("1@9990 hold@10000 2@10040 3@20000 ")
}

test "a late program counts as started from its fixed start" {
  var channel = news_blip(failure: 9970, now: 9980)
  _ = channel.restore_media(2)
  _ = run_to(edit channel, 10_001)
  expect channel.set_fixed_start(2, 20_000) fails :already_started(2)
  expect channel.end_live(1, 10_001) fails :already_over(1)

  _ = channel.end_live(2, 30_000)
  expect outline_of(channel).starts_with("hold@10001 2@10030 3@30000 ")
}

test "a late program is on time again if an operator moves its start" {
  var channel = news_blip(failure: 9970, now: 9980)
  _ = channel.restore_media(2)
  _ = channel.set_fixed_start(2, 10_030)
  expect outline_of(channel).starts_with("1@9980 2@10030 3@55030 ")
  expect channel.losses().all(loss => loss.id != 2)
}

test "a stall doesn't make a program late, and nor does restoring media that hadn't failed" {
  var channel = channel_with([recorded(1, 50, fixed_start: 10), recorded(2, 50, fixed_start: 200)])
  _ = channel.advance(198)
  _ = channel.restore_media(2)
  expect outline_of(channel) == "hold@198 2@200 hold@250"
}
