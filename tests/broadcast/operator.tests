// Makes random calls through the model daemon, and checks that just the valid ones are accepted.

import random { Rng }
import ./daemon { Daemon, Take, start_of }
import ./plan_checks { check_holding_is_last_resort, check_optional_items_beat_holding }
import /playout { Channel, Settings }
import /src/cues { Instruction }
import /src/edits { Change, Insertion, Move }
import /src/items { Item, Optional, Program }
import /src/rotation { FillerClip }

// --- Random choices ---

fn maybe(edit rng: Rng, one_in: Int, value: Int) -> Int? {
  if rng.below(one_in) == 0 { value } else { none }
}

// If it has a fixed start, that's no sooner than `earliest`.
fn random_item(edit rng: Rng, id: Int, earliest: Int) -> Item {
  length = 1 + rng.below(40)
  shortest = 1 + rng.below(length)
  start = earliest + rng.below(120)
  promoted = rng.below(id + 4)

  var item = Item {
    id,
    media: rng.below(12),
    length,
    role: :optional(Optional {
      priority: u8(rng.below(3)),
      promotes: maybe(edit rng, 2, promoted),
    }),
  }

  if rng.below(5) < 3 {
    fixed_start = maybe(edit rng, 3, start)
    item.role = :program(Program {
      is_live: rng.below(3) == 0,
      fixed_start,
      shortest: maybe(edit rng, 2, shortest),
    })
  }

  item
}

// Returns the last item to start, or one that's near the front of the order.
fn pick(daemon: Daemon, edit rng: Rng) -> Int {
  last = daemon.started.last() else 0
  if rng.below(2) == 0 { return last }

  ahead = rng.below(5)
  if daemon.has_operator { daemon.waiting.get(ahead) else daemon.items.size } else { last + ahead }
}

// Returns a waiting item, or now and then any id at all.
fn pick_waiting(daemon: Daemon, edit rng: Rng) -> Int {
  any_id = rng.below(daemon.items.size + 1)
  if rng.below(10) == 0 { any_id } else { rng.choice(daemon.waiting.first_items(6)) else any_id }
}

fn random_change(daemon: Daemon, edit rng: Rng) -> Change {
  id = pick_waiting(daemon, edit rng)
  before = if rng.below(4) == 0 { none } else { some(pick_waiting(daemon, edit rng)) }
  match rng.below(6) {
    0 | 1 =>
      :insert(Insertion { item: random_item(edit rng, daemon.items.size, daemon.now), before })
    2 => :remove(id)
    3 => :move(Move { id, before })
    else => {
      var item = random_item(edit rng, id, daemon.now)
      if rng.below(2) == 0 { item.media = daemon.items.get(id)?.media else 0 }
      if rng.below(2) == 0 and edit item.role is :program(program) {
        program.fixed_start = daemon.fixed_starts.get(id)
      }

      :replace(item)
    }
  }
}

// --- Calls ---

pub fn open_daemon(edit rng: Rng) -> Daemon {
  preroll = rng.below(6)
  notice = preroll + 1 + rng.below(6)
  settings = Settings {
    preroll,
    notice,
    horizon: notice + if rng.below(2) == 0 { rng.below(50) } else { 10_000 },
  }

  var daemon = Daemon { settings, channel: Channel(settings, 0, []) }

  for media in 8..8 + rng.below(7) {
    length = 1 + rng.below(30)
    shortest = 1 + rng.below(length)
    daemon.fillers.push(FillerClip { media, length, shortest: maybe(edit rng, 3, shortest) })
  }

  daemon.obey(daemon.channel.set_fillers(daemon.fillers))
  daemon
}

// Carries out the answer to a call, or takes none for a refusal, and returns whether it was
// accepted. After a stall the daemon doesn't know which items are over, and so which calls are
// valid.
fn accepts(edit daemon: Daemon, answer: List<Instruction>?, is_valid: Bool) -> Bool {
  expect (answer is not none) == is_valid or daemon.may_stall
  daemon.obey(answer else return false)
  true
}

// Returns whether the items were accepted.
fn append(edit daemon: Daemon, edit rng: Rng) -> Bool {
  var batch = List<Item>(), latest = max(daemon.now, daemon.fixed_starts.values().max() else 0)
  var is_valid = true
  for id in daemon.items.size..daemon.items.size + 1 + rng.below(5) {
    item = random_item(edit rng, id, latest)
    if start_of(item) is some(start) {
      is_taken = batch.any(each => start_of(each) == start)
      is_valid = is_valid and daemon.can_start_at(id, start) and not is_taken
      latest = start
    }

    batch.push(item)
  }

  answer = some(daemon.channel.append(batch)) catch _ { none }
  if answer is not none {
    for item in batch {
      daemon.store(item)
      daemon.waiting.push(item.id)
    }
  }

  accepts(edit daemon, answer, is_valid)
}

// Returns whether the edit was accepted.
fn edit_order(edit daemon: Daemon, edit rng: Rng) -> Bool {
  var edited = copy daemon, changes = List<Change>(), is_valid = true
  for _ in 0..1 + rng.below(3) {
    change = random_change(edited, edit rng)
    changes.push(change)
    if not edited.make(change) { is_valid = false }
  }

  starts = edited.starts_of(edited.waiting)
  is_valid = is_valid and starts.is_sorted() and Set.of(starts).size == starts.size

  answer = some(daemon.channel.edit_order(changes)) catch _ { none }
  if answer is not none { daemon = Daemon { ..edited, channel: daemon.channel } }
  accepts(edit daemon, answer, is_valid)
}

// Returns whether the take was accepted.
fn take_program(edit daemon: Daemon, edit rng: Rng) -> Bool {
  id = pick_waiting(daemon, edit rng)
  rest = if rng.below(4) == 0 { none } else { some(daemon.items.size) }
  at = daemon.take_frame(id)
  is_valid = at is not none and daemon.pending is none
  answer = some(daemon.channel.take_program(id, rest)) catch _ { none }
  if answer is not none {
    var pending = Take { id, at: at else daemon.now, rest: none }
    if rest is some(new_id) and daemon.on_air is :item(cut) and daemon.program(cut) is not none {
      daemon.items.push(Item { ..daemon.items[cut], id: new_id })
      daemon.waiting.insert(0, new_id)
      daemon.rests[new_id] = 0
      pending.rest = new_id
    } else if daemon.may_stall and rest is some(new_id) {
      // The take may interrupt a program that the daemon has missed.
      daemon.items.push(Item { ..daemon.items[id], id: new_id })
    }

    daemon.pending = pending
  }

  accepts(edit daemon, answer, is_valid)
}

// Makes one report, which the library may refuse. Most are about the items nearest to air.
pub fn report(edit daemon: Daemon, edit rng: Rng) {
  id = pick(daemon, edit rng)
  media = rng.below(12)

  match rng.below(if daemon.has_operator { 17 } else { 9 }) {
    0 | 1 => if not append(edit daemon, edit rng) { return }
    2 | 3 | 4 => {
      end = if rng.below(2) == 0 { daemon.now } else { daemon.now - 3 + rng.below(20) }
      has_begun = daemon.on_air == :item(id) or daemon.rests.has(id)
      is_valid = daemon.takes_live_reports(id) and end >= 0 and (end <= daemon.now or has_begun)
      if not accepts(
        edit daemon,
        some(daemon.channel.end_live(id, end)) catch _ { none },
        is_valid,
      ) {
        return
      }

      daemon.live_ends[id] = end
      daemon.note_report(id, is_guess: false)
    }
    5 => {
      length = 1 + rng.below(80)
      answer = some(daemon.channel.expect_live(id, length)) catch _ { none }
      if not accepts(edit daemon, answer, daemon.takes_live_reports(id)) { return }
      daemon.forecasts[id] = length
      _ = daemon.live_ends.swap_remove(id)
      daemon.note_report(id, is_guess: true)
    }
    6 => {
      start = if rng.below(4) == 0 { none } else { some(daemon.now + rng.below(100)) }
      is_valid = daemon.is_waiting(id)
        and daemon.program(id) is not none
        and not daemon.rests.has(id)
        and (start.map(frame => daemon.can_start_at(id, frame)) else true)
      answer = some(daemon.channel.set_fixed_start(id, start)) catch _ { none }
      if not accepts(edit daemon, answer, is_valid) { return }

      if start is some(frame) {
        daemon.fixed_starts[id] = frame
      } else {
        _ = daemon.fixed_starts.swap_remove(id)
      }
    }
    7 => fail_media(edit daemon, media)
    8 => restore_media(edit daemon, rng.choice(daemon.failed.keys()) else return)
    9..=13 => if not edit_order(edit daemon, edit rng) { return }
    else => if not take_program(edit daemon, edit rng) { return }
  }

  // A report can keep a source that a stall missed on air, and so give a late switch.
  daemon.catch_up()
  daemon.review_take()
  check_holding_is_last_resort(daemon)
  if not daemon.may_stall and daemon.pending is none { check_optional_items_beat_holding(daemon) }
}

pub fn fail_media(edit daemon: Daemon, media: Int) {
  daemon.obey(daemon.channel.fail_media(media))
  daemon.failed.add(media)
  daemon.review_take()
}

fn restore_media(edit daemon: Daemon, media: Int) {
  daemon.obey(daemon.channel.restore_media(media))
  _ = daemon.failed.swap_remove(media)
  daemon.restored_at[media] = daemon.now
  daemon.review_take()
}

// Fails or restores the media of the programs whose fixed starts are near, on either side.
pub fn blip(edit daemon: Daemon, edit rng: Rng) {
  for id, start in copy daemon.fixed_starts {
    if (start - daemon.now).abs() > daemon.settings.notice { continue }

    media = daemon.items[id].media
    if rng.below(3) == 0 { fail_media(edit daemon, media) }
    if rng.below(3) > 0 and daemon.failed.has(media) { restore_media(edit daemon, media) }
  }

  daemon.catch_up()
}

// Reports an end that's still to come for the live program on air, and then tries to interrupt it.
pub fn break_in(edit daemon: Daemon, edit rng: Rng) {
  :item(id) = daemon.on_air else return
  if not daemon.is_live(id) or daemon.pending is not none { return }

  end = daemon.now + rng.below(80)
  daemon.obey(daemon.channel.end_live(id, end))
  daemon.live_ends[id] = end
  if take_program(edit daemon, edit rng) { daemon.review_take() }
}

pub fn replace_fillers(edit daemon: Daemon, edit rng: Rng) {
  daemon.fillers += daemon.withdrawn_fillers
  rng.shuffle(edit daemon.fillers)
  daemon.withdrawn_fillers = daemon.fillers.split_off(rng.below(daemon.fillers.size + 1))
  daemon.obey(daemon.channel.set_fillers(daemon.fillers))
  check_holding_is_last_resort(daemon)
}

// Makes some of the fillers that aren't on air trailers, mostly for the items nearest to air.
pub fn name_programs(edit daemon: Daemon, edit rng: Rng) {
  for i in 0..daemon.fillers.size {
    if daemon.on_air == :filler(daemon.fillers[i].media) { continue }

    program = if rng.below(4) == 0 {
      daemon.items.size + rng.below(4)
    } else {
      pick_waiting(daemon, edit rng)
    }

    daemon.fillers[i].promotes = maybe(edit rng, 2, program)
  }

  daemon.obey(daemon.channel.set_fillers(daemon.fillers))
  daemon.catch_up()
  check_holding_is_last_resort(daemon)
}
