// An operator's edits to the running order.

import /playout {
  after_the_film, film_night, insert, live, move, on_media, outline_of, recorded, run_to, ski_day,
  ski_ends_at,
}
import /src/cues { Instruction, Switch }
import /src/edits { Change }
import /src/refusal { Refusal }
import /src/schedule { Loss }
import /src/timeline { MediaId }

// --- Inserting, removing and moving ---

test "a quiz is inserted and removed again, and its id stays used" {
  var channel = film_night(1000)
  _ = channel.edit_order([insert(recorded(5, 800), before: 2)])
  expect outline_of(channel) == "1@1000 5@6100 3@6900 hold@9900 4@10000 hold@15000"

  _ = run_to(edit channel, 2000)
  expect channel.edit_order([:remove(5)])
    == [:release(:item(5)), :prepare(:item(2)), :prepare(:item(3))]
  expect outline_of(channel) == "1@2000 {after_the_film}"
  expect channel.losses().is_empty()
  expect channel.append([recorded(5, 800)]) fails :duplicate_item(5)
}

test "a program that's removed isn't a loss, but its trailer is stale, even on air" {
  (now, outline, frames) = each((1000, "1@1000 hold@6100", 0), (6200, "hold@6200", 100))
  var channel = film_night(now)
  _ = channel.edit_order([:remove(3)])
  expect outline_of(channel) == "{outline} 4@10000 hold@15000"
  expect channel.losses() == [Loss { id: 2, frames, reason: :stale_trailer }]
}

test "a program is removed with its fixed start, even at that very frame" {
  var channel = ski_day()
  _ = run_to(edit channel, 450)
  expect channel.edit_order([:remove(5)]).has(:cancel(Switch { at: 450, source: :item(5) }))
  expect ski_ends_at(edit channel, 500) == "2@500 3@520 4@540 hold@640"
}

test "an item can be moved either way, and a trailer airs only while it's before its program" {
  (change, outline) = each(
    (move(3, before: 2), "3@6100 hold@9100 4@10000 hold@15000"),
    (move(2, before: 4), "3@6100 hold@9100 4@10000 hold@15000"),
    (move(3), "2@6100 hold@6600 4@10000 3@15000 hold@18000"),
    (move(4, before: 2), "hold@6100 4@10000 2@15000 3@15500 hold@18500"),
    (move(3, before: each(3, 4)), after_the_film),
  )
  var channel = film_night(1000)
  _ = channel.edit_order([change])
  expect outline_of(channel) == "1@1000 {outline}"
}

// --- An edit as a whole ---

test "fixed starts need be in order only once the whole edit is done" {
  var channel = film_night(1000)
  _ = channel.append([recorded(6, 1000, fixed_start: 20_000)])
  expect channel.edit_order([move(6, before: 4)]) fails :out_of_order(4)

  _ = channel.edit_order([move(6, before: 4), :remove(4)])
  expect outline_of(channel) == "1@1000 2@6100 3@6600 hold@9600 6@20000 hold@21000"
}

test "one bad change refuses the whole edit, and leaves its new ids free" {
  (change, refusal): (Change, Refusal) = each(
    (:remove(1), :already_started(1)),
    (move(3, before: 1), :already_started(1)),
    (:remove(2), :already_over(2)),
    (move(6), :already_over(6)),
    (move(9), :unknown_item(9)),
    (:replace(recorded(1, 10)), :already_started(1)),
    (:replace(live(6, 10)), :already_over(6)),
    (:replace(recorded(3, 10, shortest: 11)), :bad_length(3)),
    (:replace(recorded(3, 10, fixed_start: 10_001)), :out_of_order(4)),
    (insert(recorded(7, 10), before: 7), :unknown_item(7)),
    (insert(recorded(1, 10)), :duplicate_item(1)),
    (insert(recorded(2, 10)), :duplicate_item(2)),
    (insert(recorded(5, 10)), :duplicate_item(5)),
    (insert(recorded(7, 0)), :bad_length(7)),
    (insert(recorded(7, 10, fixed_start: 1049), before: 3), :too_soon(7)),
    (insert(recorded(7, 10, fixed_start: 10_000)), :out_of_order(7)),
  )
  var channel = film_night(1000)
  _ = channel.append([live(6, 100)])
  _ = channel.end_live(6, 1000)

  quiz = insert(recorded(5, 800), before: 2)
  expect channel.edit_order([quiz, :remove(2), change]) fails refused and refused == refusal
  expect outline_of(channel) == "1@1000 {after_the_film}"
  _ = channel.edit_order([quiz])
}

test "the instructions give only an edit's net change" {
  var channel = film_night(6000)
  changes: List<Change> = [
    insert(recorded(5, 800), before: 2),
    move(2),
    :remove(5),
    move(2, before: 3),
  ]
  expect channel.edit_order(changes).is_empty()
}

// --- Replacing ---

test "a program that's replaced keeps its trailer, and new media is prepared afresh" {
  (media, instructions): (MediaId, List<Instruction>) =
    each((3, []), (33, [:release(:item(3)), :prepare(:item(3))]))
  var channel = film_night(1000)
  expect channel.edit_order([:replace(on_media(recorded(3, 3400), media))]) == instructions
  expect outline_of(channel) == "1@1000 2@6100 3@6600 4@10000 hold@15000"
}

test "new media gets its preroll, unless the same edit takes it back" {
  var channel = film_night(6590)
  magazine = recorded(3, 3000)
  expect channel.edit_order([:replace(on_media(magazine, 33)), :replace(magazine)]).is_empty()

  _ = channel.edit_order([:replace(on_media(magazine, 33))])
  expect outline_of(channel) == "2@6590 hold@6600 3@6640 hold@9640 4@10000 hold@15000"
}

test "a fixed start that's new, or has new media, has to be the preroll away" {
  news = live(4, 4000, fixed_start: 10_000)
  var channel = film_night(9950)
  _ = channel.edit_order([:replace(on_media(news, 44))])
  _ = run_to(edit channel, 9951)
  expect channel.edit_order([
    :replace(each(news, on_media(live(4, 4000, fixed_start: 9999), 44))),
  ]) fails :too_soon(4)

  _ = channel.edit_order([:replace(on_media(live(4, 3000, fixed_start: 10_000), 44))])
  expect outline_of(channel) == "hold@9951 4@10000 hold@13000"
}
