// The items that have yet to go on air, in their order.

must only panic explicitly

import ./edits { Change, Draft, Terms }
import ./items { Ending, Entry, Item }
import ./refusal { Refusal }
import ./timeline { Frame, ItemId, end_of_time }

pub type Order {
  pub readonly upcoming: List<Entry>,

  // The items that have started, whose turn has gone by, or that were removed.
  pub readonly past: Set<ItemId>,
}
  claim is_well_formed(@upcoming)
  claim every entry in @upcoming { items.can_wait(entry) }

  // An id names one item, which is either waiting or past.
  claim has_distinct_ids(@upcoming)
  claim every entry in @upcoming { not @past.has(entry.id) }

  // Nothing that has started is forgotten.
  claim every method {
    every id in old @past { @past.has(id) }
  }

// Only programs have fixed starts, and those are in order.
pub spec fn is_well_formed(entries: [Entry]) -> Bool {
  every i, entry in entries {
    items.is_checked(entry)
      and if entry.fixed_start is some(start) {
        every j in 0..i {
          if entries[j].fixed_start is some(earlier) { earlier < start }
        }
      }
  }
}

pub spec fn has_distinct_ids(entries: [Entry]) -> Bool {
  every i, entry in entries {
    every j in 0..i { entries[j].id != entry.id }
  }
}

// The items have been added at the end as they were given, and nothing else has changed.
pub spec fn Order.has_appended(self, given: [Item], earlier: Order) -> Bool {
  count = earlier.upcoming.size
  identical(@past, earlier.past)
    and @upcoming.size == count + given.size
    and @upcoming[..count] == earlier.upcoming
    and every i, item in given { items.is_kept_as(item, @upcoming[count + i]) }
}

pub spec fn Order.has_only_changes(self, changes: [Change], earlier: Order) -> Bool {
  // The other items keep their order and all their details.
  edits.others(@upcoming, changes) == edits.others(earlier.upcoming, changes)
    // So does one that's only moved, and one that's inserted or replaced is as it was given.
    and (every entry in @upcoming {
      earlier.upcoming.has(entry) or any change in changes { change.gives(entry) }
    })
    // Just those that are removed stop waiting, and a rest is never altered.
    and (every id: ItemId {
      @past.has(id) == (earlier.past.has(id) or changes.has(:remove(id)))
    })
    and every was in earlier.upcoming {
      @past.has(was.id)
        or any entry in @upcoming { entry.id == was.id and (entry == was or not was.is_rest) }
    }
}

// This item is waiting with this fixed start, and nothing else has changed.
pub spec fn Order.has_only_new_start(self, id: ItemId, start: Int?, earlier: Order) -> Bool {
  identical(@past, earlier.past)
    and @upcoming.size == earlier.upcoming.size
    and (any entry in earlier.upcoming { entry.id == id })
    and every i, entry in @upcoming {
      was = earlier.upcoming[i]
      if was.id == id {
        entry.fixed_start == start and was == Entry { ..entry, fixed_start: was.fixed_start }
      } else {
        entry == was
      }
    }
}

// One item has been put first and given a fixed start. Nothing else has changed, except perhaps the
// details of this rest.
pub spec fn Order.has_brought_forward(self, rest: ItemId?, earlier: Order) -> Bool {
  @past == earlier.past
    and @upcoming.size == earlier.upcoming.size
    and any from in 0..@upcoming.size {
      earlier.upcoming[from] == Entry { ..@upcoming[0], fixed_start: none }
        and every i in 1..@upcoming.size {
          was = earlier.upcoming[if i <= from { i - 1 } else { i }]
          @upcoming[i] == was or (rest == was.id and @upcoming[i].id == was.id)
        }
    }
}

// Nothing has changed, except that this rest may have been put first.
pub spec fn Order.has_only_new_rest(self, rest: ItemId?, earlier: Order) -> Bool {
  added = @upcoming.size - earlier.upcoming.size
  identical(@past, earlier.past)
    and (added == 0
      or (added == 1 and rest == @upcoming[0].id and @upcoming[0].fixed_start is none))
    and @upcoming[added..] == earlier.upcoming
}

// Nothing has changed, except perhaps the length of this live program.
pub spec fn Order.has_only_new_length(self, id: ItemId, earlier: Order) -> Bool {
  identical(@past, earlier.past)
    and @upcoming.size == earlier.upcoming.size
    and every i, entry in @upcoming {
      was = earlier.upcoming[i]
      if was.id == id and was.ending is not :recorded {
        was == Entry { ..entry, length: was.length, ending: was.ending }
      } else {
        entry == was
      }
    }
}

pub fn Order.new(started: [ItemId]) -> Order { Order { upcoming: [], past: Set.of(started) } }

// Adds the entries at the end. No fixed start may be before `earliest`.
pub fn Order.append(edit self, entries: [Entry], earliest: Frame) fails Refusal {
  proved require every entry in entries { items.is_checked(entry) and items.can_wait(entry) }
  claim if fails { identical(self, old self) } else { @upcoming == old @upcoming + entries }
  claim if succeeds { starts_from(entries, earliest) }

  var ids = Set.of(@upcoming.map(entry => entry.id))
  for i, entry in entries {
    invariant (every each in @upcoming { ids.has(each.id) }) and every j in 0..i {
      ids.has(entries[j].id)
        and not @past.has(entries[j].id)
        and (every each in @upcoming { each.id != entries[j].id })
        and every k in 0..j { entries[k].id != entries[j].id }
    }

    if ids.has(entry.id) or @past.has(entry.id) { fail :duplicate_item(entry.id) }
    entry.check_start(earliest)
    ids.add(entry.id)
  }

  all = @upcoming + entries
  if first_out_of_order(all) is some(entry) { fail :out_of_order(entry.id) }
  @upcoming = all
}

// Makes all of the changes, or none of them.
pub fn Order.amend(edit self, changes: [Change], terms: Terms) fails Refusal {
  claim if fails { identical(self, old self) } else { @has_only_changes(changes, old self) }
  claim every entry in @upcoming {
    if entry.fixed_start is some(start) {
      start >= terms.earliest or any was in old @upcoming { was.fixed_start == start }
    }
  }

  var draft = Draft { entries: @upcoming }
  for i, change in changes {
    invariant draft.is_sound(self, terms.earliest)
    invariant edits.others(draft.entries, changes) == edits.others(@upcoming, changes)
    invariant every entry in draft.entries {
      @upcoming.has(entry) or any each in changes { each.gives(entry) }
    }

    invariant every id: ItemId { draft.removed.has(id) == changes[..i].has(:remove(id)) }

    spec before = draft.entries
    draft.apply(change, self, terms)
    proof edits.others_are_kept(before, draft.entries, changes, i)
  }

  if first_out_of_order(draft.entries) is some(entry) { fail :out_of_order(entry.id) }
  @upcoming = draft.entries
  @past.add_all(draft.removed)
}

// Gives an item a new fixed start, no sooner than `earliest`, or lets it follow the item before it.
pub fn Order.set_fixed_start(edit self, at: Size, start: Frame?, earliest: Frame) fails Refusal {
  require at < @upcoming.size
  proved require start != some(end_of_time)
  claim if fails { identical(self, old self) }
  claim if succeeds {
    start is none or (start is some(frame) and frame >= earliest)
  }

  claim @upcoming.size == old @upcoming.size and every i, entry in old @upcoming {
    @upcoming[i] == if succeeds and i == at { Entry { ..entry, fixed_start: start } } else { entry }
  }

  id = @upcoming[at].id
  if not @upcoming[at].is_program { fail :not_a_program(id) }
  if @upcoming[at].is_rest { fail :already_started(id) }
  if start is some(frame) and frame < earliest { fail :too_soon(id) }

  var all = copy @upcoming
  all[at].fixed_start = start
  if first_out_of_order(all) is not none { fail :out_of_order(id) }
  @upcoming = all
}

// Puts a program first, and fixes it at a frame that's before every other fixed start.
pub fn Order.bring_forward(edit self, id: ItemId, start: Frame) {
  proved require any entry in @upcoming { entry.id == id and entry.is_program }
  proved require start < end_of_time and starts_from(@upcoming, start + 1)

  // So the panic below can't happen.
  prove @position(id) is not none
  entry = @upcoming.remove(@position(id) else panic("the program is waiting"))
  @upcoming.insert(0, Entry { ..entry, fixed_start: start })
}

// Puts a rest before all the waiting items.
pub fn Order.add_rest(edit self, rest: Entry) {
  proved require items.is_checked(rest)
    and rest.is_rest
    and rest.fixed_start is none
    and not @has_seen(rest.id)

  @upcoming.insert(0, rest)
}

// Gives a rest its details, unless it has been removed.
pub fn Order.update_rest(edit self, rest: Entry) {
  proved require items.is_checked(rest) and rest.is_rest and rest.fixed_start is none

  if @position(rest.id) is some(at) { @upcoming[at] = rest }
}

pub spec fn starts_from(entries: [Entry], earliest: Int) -> Bool {
  every entry in entries {
    if entry.fixed_start is some(start) { start >= earliest }
  }
}

fn first_out_of_order(entries: [Entry]) -> Entry? {
  claim if result is none {
    every i, entry in entries {
      every j in 0..i {
        if entry.fixed_start is some(start) and entries[j].fixed_start is some(earlier) {
          earlier < start
        }
      }
    }
  }

  var latest = -1
  for entry in entries {
    start = entry.fixed_start else continue
    if start <= latest { return entry }
    latest = start
  }

  none
}

pub fn Order.position(self, id: ItemId) -> Size? { @upcoming.find_where(entry => entry.id == id) }

pub fn Order.has_seen(self, id: ItemId) -> Bool { @past.has(id) or @position(id) is not none }

// Returns the items that are over by now, though their turn hasn't come.
pub fn Order.over_by(self, now: Frame) -> Set<ItemId> {
  claim every id: ItemId {
    result.has(id) == any entry in @upcoming { entry.id == id and entry.is_over_by(now) }
  }

  Set.of(@upcoming.filter(entry => entry.is_over_by(now)).map(entry => entry.id))
}

// Returns the fixed start that opens the block of each of these items that's waiting. That's 0 for
// one that comes before them all.
pub fn Order.block_openings(self, ids: Set<ItemId>) -> Map<ItemId, Frame> {
  claim every k, entry in @upcoming {
    if ids.has(entry.id) {
      result.get(entry.id) is some(opening) and (opening == 0 or @follows_start(k, opening))
    }
  }

  var openings = Map<ItemId, Frame>(), opening: Frame = 0
  for i, entry in @upcoming {
    invariant opening == 0 or @follows_start(i - 1, opening)
    invariant every k in 0..i {
      if ids.has(@upcoming[k].id) {
        openings.get(@upcoming[k].id) is some(frame) and (frame == 0 or @follows_start(k, frame))
      }
    }

    opening = entry.fixed_start else opening
    if ids.has(entry.id) { openings[entry.id] = opening }
  }

  openings
}

// The kth item, or one before it, has a fixed start that's no sooner than `frame`.
pub spec fn Order.follows_start(self, k: Int, frame: Int) -> Bool {
  any j in 0..@upcoming.size {
    j <= k and @upcoming[j].fixed_start is some(start) and frame <= start
  }
}

// Returns the items before the next fixed start, and that start.
pub fn Order.first_block(self) -> ([Entry], Frame) {
  for i, entry in @upcoming {
    if entry.fixed_start is some(start) { return (@upcoming[..i], start) }
  }

  (@upcoming[..], end_of_time)
}

pub fn Order.set_length(edit self, at: Size, length: Frame, ending: Ending) {
  require at < @upcoming.size
  proved require ending is :expected
    or (ending is :reported(_) and (@upcoming[at].is_rest or length == 0))

  @upcoming[at] = Entry { ..@upcoming[at], length, ending }
}

// The first `count` items have had their turn, whether or not they aired.
pub fn Order.pass(edit self, count: Size) {
  require count <= @upcoming.size
  claim @upcoming.size == old @upcoming.size - count and @has_moved_on_from(old self)

  for entry in @upcoming[..count] { @past.add(entry.id) }
  @upcoming.remove_range(0, count)
}

// Passes every item up to the last fixed start that's before `now`.
pub fn Order.pass_fixed_starts(edit self, now: Frame) {
  claim starts_from(@upcoming, now) and @has_moved_on_until(now, old self)
  claim @upcoming.size == old @upcoming.size
    or (old @upcoming)[old @upcoming.size - @upcoming.size - 1].fixed_start is not none

  last = @upcoming.find_last_where(entry => entry.fixed_start is some(start) and start < now)
  if last is some(at) { @pass(at + 1) }
}

// Passes every item before the first fixed start that's after `frame`.
pub fn Order.pass_block(edit self, frame: Frame) {
  claim @has_moved_on_until(frame + 1, old self)

  next = @upcoming.find_where(entry => entry.fixed_start is some(start) and start > frame)
  @pass(next else @upcoming.size)
}

// The earlier order's first few items have had their turn, and nothing else has changed.
pub spec fn Order.has_moved_on_from(self, earlier: Order) -> Bool {
  count = earlier.upcoming.size - @upcoming.size
  count >= 0
    and @upcoming == earlier.upcoming[count..]
    and (every id in earlier.past { @past.has(id) })
    and (every i in 0..count { @past.has(earlier.upcoming[i].id) })
    and every id in @past {
      earlier.past.has(id) or any i in 0..count { earlier.upcoming[i].id == id }
    }
}

// It has moved on, but not as far as any fixed start that's at `now` or later.
pub spec fn Order.has_moved_on_until(self, now: Int, earlier: Order) -> Bool {
  @has_moved_on_from(earlier) and every i in 0..earlier.upcoming.size - @upcoming.size {
    if earlier.upcoming[i].fixed_start is some(start) { start < now }
  }
}

pub proof fn moves_add_up(first: Order, second: Order, third: Order, then: Int, now: Int) {
  require second.has_moved_on_until(then, first) and third.has_moved_on_until(now, second)
  require then <= now
  claim third.has_moved_on_until(now, first)
}
