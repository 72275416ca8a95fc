// Airs random gaps, foreseen and sudden, and checks which fillers viewers got. Each filler here
// lasts at least the notice, so its pause is over once any other has aired.

import random { Rng }
import /playout { Channel, Settings }
import /src/items { Item, Program }
import /src/rotation { FillerClip }
import /src/timeline { Slot }

const settings = Settings { preroll: 2, notice: 5, horizon: 1000 }
const opening = 20
const news = 2

// A clip's media is its index.
data Gap { clips: List<FillerClip>, frames: Int, is_sudden: Bool }

fn random_gap(edit rng: Rng) -> Gap {
  step = if rng.below(2) == 0 { 1 } else { 5 }
  clips = List.filled_by(2 + rng.below(4), media => {
    length = 5 + step * rng.below(30 / step)
    var clip = FillerClip { media, length }
    if rng.below(5) == 0 {
      (clip.shortest, clip.length) = (length, length + rng.below(60))
    }

    if rng.below(2) == 0 { clip.promotes = news }
    clip
  })

  frames = step * (1 + rng.below((if rng.below(3) == 0 { 300 } else { 100 }) / step))
  Gap { clips, frames, is_sudden: rng.below(2) == 0 }
}

// The fillers that aired in a gap, and those that were prepared when it opened.
data Aired { slots: List<Slot> = [], prepared: Set<Int> = Set() }

fn program(id: Int, length: Int, start: Int, is_live: Bool = false) -> Item {
  Item { id, media: 100 + id, length, role: :program(Program { is_live, fixed_start: start }) }
}

// At each frame in `calls`, the daemon reports the failure of media that nothing uses.
fn Gap.air(self, calls: [Int] = []) -> Aired {
  var channel = Channel(settings, 0, []), aired = Aired {}
  var instructions = channel.set_fillers(@clips)
  instructions += channel.append([
    program(1, opening - 3 + if @is_sudden { @frames } else { 0 }, 3, @is_sudden),
    program(news, 10, opening + @frames),
  ])

  for now in 0..opening + @frames {
    instructions += channel.advance(now)
    if now == opening {
      for instruction in instructions {
        if instruction is :prepare(:filler(media)) { aired.prepared.add(media) }
        if instruction is :release(:filler(media)) { _ = aired.prepared.swap_remove(media) }
      }

      if @is_sudden { _ = channel.end_live(1, now) }
    }

    if calls.has(now) { instructions += channel.fail_media(999) }

    slot = channel.plan()[0]
    if slot.source is not :filler(_) { continue }

    if edit aired.slots.last() is some(last) and (last.source, last.end) == (slot.source, now) {
      last.end += 1
    } else {
      aired.slots.push(Slot { ..slot, end: now + 1 })
    }
  }

  aired
}

fn Aired.covered(self) -> Int { @slots.sum(slot => slot.length()) }

fn Aired.of(self, clip: FillerClip) -> List<Slot> {
  @slots.filter(slot => slot.source == :filler(clip.media))
}

// How often a clip could air, and the fewest and the most frames that it would take in all.
data Use { count: Int, least: Int, most: Int }

fn uses_of(clip: FillerClip, count: Int) -> Use {
  Use { count, least: count * (clip.shortest else clip.length), most: count * clip.length }
}

// Some choice of one use for each clip covers as much of the gap as what aired.
fn Gap.can_match(self, aired: Aired, choices: [List<Use>], chosen: [Use] = []) -> Bool {
  if choices.first() is some(uses) {
    return uses.any(next => @can_match(aired, choices[1..], chosen + [next]))
  }

  // No filler can follow itself, and only one that's prepared can open a sudden gap.
  count = chosen.sum(each => each.count)
  must_open = @is_sudden and @frames - aired.covered() < settings.preroll
  chosen.sum(each => each.least) <= aired.covered() <= chosen.sum(each => each.most)
    and @clips.any(first => {
      chosen[first.media].count > 0
        and (not must_open or aired.prepared.has(first.media))
        and @clips.all(clip => {
          2 * chosen[clip.media].count <= count + if clip == first { 1 } else { 0 }
        })
    })
}

// The plain fillers could give up the time for this trailer, with no added repeat.
fn Gap.has_room_for(self, trailer: FillerClip, aired: Aired) -> Bool {
  choices = @clips.map(clip => {
    slots = aired.of(clip)
    frames = slots.sum(slot => slot.length())
    if clip == trailer {
      [uses_of(clip, 1)]
    } else if clip.promotes is not none {
      [Use { count: slots.size, least: frames, most: frames }]
    } else {
      List.filled_by(max(slots.size, 1) + 1, count => uses_of(clip, count))
    }
  })

  @can_match(aired, choices)
}

test "no trailer is left out if plain fillers could give up the time" {
  set_time_limit(120s)
  for seed in 0..5000 {
    var rng = random.new(u64(seed))
    gap = random_gap(edit rng)
    aired = gap.air()
    for clip in gap.clips.filter(clip => clip.promotes is not none) {
      expect not aired.of(clip).is_empty() or not gap.has_room_for(clip, aired)
    }
  }
}

test "in a gap with no repeat, trailers come first as far as they're ready, and in their order" {
  set_time_limit(120s)
  for seed in 0..5000 {
    var rng = random.new(u64(seed))
    gap = random_gap(edit rng)
    aired = gap.air()
    if gap.clips.any(clip => aired.of(clip).size > 1) { continue }

    order = aired.slots.filter_map(slot => {
      is_free = not gap.is_sudden or slot.start >= opening + settings.preroll
      if is_free and slot.source is :filler(media) { some(media) } else { none }
    })

    expect order.map(media => (gap.clips[media].promotes is none, media)).is_sorted()
  }
}

// Returns the most that whole rounds and one more could cover, if each filler may miss that one.
fn Gap.most_by_turns(self) -> Int {
  round = @clips.sum(clip => clip.length)
  var totals = Set.of([@frames - @frames % round])
  for clip in @clips {
    for total in totals.keys() {
      for frames in (clip.shortest else clip.length)..=min(clip.length, @frames - total) {
        totals.add(total + frames)
      }
    }
  }

  totals.keys().max() else 0
}

// Some trailer airs again before a plain filler has had as many turns.
fn Gap.has_trailer_out_of_turn(self, aired: Aired) -> Bool {
  plain =
    @clips.filter(clip => clip.promotes is none and (clip.shortest else clip.length) <= @frames)
  var turns = List.filled(@clips.size, 0)
  for slot in aired.slots {
    :filler(media) = slot.source else continue
    is_ahead = plain.any(clip => turns[clip.media] < turns[media])
    if is_ahead and @clips[media].promotes is not none { return true }
    turns[media] += 1
  }

  false
}

test "a trailer comes round ahead of a plain filler's turn only for less holding picture" {
  set_time_limit(120s)
  for seed in 0..5000 {
    var rng = random.new(u64(seed))
    gap = Gap { ..random_gap(edit rng), is_sudden: false }
    aired = gap.air()
    expect aired.covered() > gap.most_by_turns() or not gap.has_trailer_out_of_turn(aired)
  }
}

// Returns a few frames before or in the gap, or now and then all of them.
fn Gap.random_calls(self, edit rng: Rng) -> List<Int> {
  end = opening + @frames
  if rng.below(8) == 0 { return List.filled_by(end, frame => frame) }
  List.filled_by(1 + rng.below(4), _ => rng.below(end))
}

fn Aired.repeats(self) -> Int { @slots.size - Set.of(@slots.map(slot => slot.source)).size }

test "calls that have nothing to do with a gap cost it no holding picture and no repeat" {
  set_time_limit(120s)
  for seed in 0..3000 {
    var rng = random.new(u64(seed))
    gap = random_gap(edit rng)
    (quiet, busy) = (gap.air(), gap.air(gap.random_calls(edit rng)))
    expect (busy.covered(), -busy.repeats()) >= (quiet.covered(), -quiet.repeats())
  }
}

test "a gap that's closed exactly when its trailers name no program is closed when they do" {
  set_time_limit(120s)
  for seed in 0..5000 {
    var rng = random.new(u64(seed))
    gap = random_gap(edit rng)
    calls = if seed % 4 == 0 { [] } else { gap.random_calls(edit rng) }
    plain = Gap { ..gap, clips: gap.clips.map(clip => FillerClip { ..clip, promotes: none }) }
    expect plain.air(calls).covered() < gap.frames or gap.air(calls).covered() == gap.frames
  }
}
