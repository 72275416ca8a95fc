// An operator's changes to the running order. They're made on a draft, so that one bad change
// leaves the order as it was.

must only panic explicitly

import ./items { Entry, Item }
import ./order { Order }
import ./refusal { Refusal }
import ./timeline { Frame, ItemId }

// `before` is the waiting item that it goes before. Without one, it goes at the end.
pub data Insertion { item: Item, before: ItemId? = none }

// `before` is the waiting item that it goes before. Without one, it goes at the end.
pub data Move { id: ItemId, before: ItemId? = none }

pub type Change =
  // Adds a new item, which is checked as when it's appended.
  | insert(Insertion)

  // Takes out a waiting item, with its fixed start. Its id stays used, and its trailers are stale.
  | remove(ItemId)

  // Moves a waiting item, which keeps its fixed start.
  | move(Move)

  // Gives the waiting item with this id new details. It keeps its place and its trailers.
  | replace(Item)

// The item that it inserts, removes, moves or replaces.
pub spec fn Change.subject(self) -> ItemId {
  match self {
    :insert(insertion) => insertion.item.id
    :remove(id) => id
    :move(move) => move.id
    :replace(item) => item.id
  }
}

// What the changes are checked against, besides the order.
pub data Terms {
  // No fixed start may be given for a frame before this.
  earliest: Frame,
  on_air: ItemId? = none,

  // The items that are over, though their turn hasn't come.
  ended: Set<ItemId> = Set(),
}

// Its fixed starts may be out of order, until the last change has been made.
pub data Draft { entries: List<Entry>, removed: Set<ItemId> = Set() }

pub fn Draft.apply(edit self, change: Change, order: Order, terms: Terms) fails Refusal {
  proved require @is_sound(order, terms.earliest)
  claim if succeeds { @is_sound(order, terms.earliest) }
  claim if succeeds {
    without(@entries, change.subject()) == without(old @entries, change.subject())
  }

  claim if succeeds {
    every entry in @entries { (old @entries).has(entry) or change.gives(entry) }
  }

  claim if succeeds {
    every id: ItemId {
      @removed.has(id) == ((old @removed).has(id) or change == :remove(id))
    }
  }

  match change {
    :insert(insertion) => {
      entry = Entry.of(insertion.item)
      if @position(entry.id) is not none or @is_gone(entry.id, order) {
        fail :duplicate_item(entry.id)
      }

      entry.check_start(terms.earliest)
      at = @place_before(insertion.before, order, terms)
      @entries.insert(at, entry)
    }
    :remove(id) => {
      at = @waiting_position(id, order, terms)
      @entries.remove(at)
      @removed.add(id)
    }
    :move(move) => {
      from = @waiting_position(move.id, order, terms)
      to = @place_before(move.before, order, terms)
      entry = @entries.remove(from)
      proof differs_by_one(old @entries, @entries, from)

      spec between = @entries
      at = if to > from { to - 1 } else { to }
      @entries.insert(at, entry)
      proof differs_by_one(@entries, between, at)
    }
    :replace(item) => {
      at = @waiting_position(item.id, order, terms)
      (was, entry) = (@entries[at], Entry.of(item))
      if was.is_rest { fail :already_started(item.id) }
      if entry.fixed_start != was.fixed_start or entry.media != was.media {
        entry.check_start(terms.earliest)
      }

      @entries[at] = entry
    }
  }
}

fn Draft.position(self, id: ItemId) -> Size? { @entries.find_where(entry => entry.id == id) }

fn Draft.is_gone(self, id: ItemId, order: Order) -> Bool { order.past.has(id) or @removed.has(id) }

fn Draft.waiting_position(self, id: ItemId, order: Order, terms: Terms) -> Size fails Refusal {
  if terms.on_air == id { fail :already_started(id) }
  if @is_gone(id, order) or terms.ended.has(id) { fail :already_over(id) }
  @position(id) else fail :unknown_item(id)
}

fn Draft.place_before(self, before: ItemId?, order: Order, terms: Terms) -> Size fails Refusal {
  if before is some(id) { @waiting_position(id, order, terms) } else { @entries.size }
}

// The change inserts this entry, or replaces an item with it.
pub spec fn Change.gives(self, entry: Entry) -> Bool {
  match self {
    :insert(insertion) => items.is_kept_as(insertion.item, entry)
    :replace(item) => items.is_kept_as(item, entry)
    :remove(_) | :move(_) => false
  }
}

// Each item is there once or has been removed, no rest has changed, and no new start is too soon.
pub spec fn Draft.is_sound(self, earlier: Order, earliest: Int) -> Bool {
  order.has_distinct_ids(@entries)
    and (every entry in @entries {
      items.is_checked(entry)
        and not @is_gone(entry.id, earlier)
        and if entry.fixed_start is some(start) {
          start >= earliest or any was in earlier.upcoming { was.fixed_start == start }
        }
    })
    and every was in earlier.upcoming {
      @removed.has(was.id)
        or any entry in @entries { entry.id == was.id and (entry == was or not was.is_rest) }
    }
}

spec fn without(entries: [Entry], id: ItemId) -> [Entry] { entries.filter(entry => entry.id != id) }

proof fn differs_by_one(longer: [Entry], shorter: [Entry], at: Int) {
  require 0 <= at < longer.size and shorter == longer[..at] + longer[at + 1..]
  claim without(longer, longer[at].id) == without(shorter, longer[at].id)
}

// The entries that no change is about, in their order.
pub spec fn others(entries: [Entry], changes: [Change]) -> [Entry] {
  entries.filter(entry => not changes.any(change => change.subject() == entry.id))
}

pub proof fn others_are_kept(before: [Entry], after: [Entry], changes: [Change], i: Size) {
  require i < changes.size
  require without(after, changes[i].subject()) == without(before, changes[i].subject())
  claim others(after, changes) == others(before, changes)

  others_ignore(before, changes, i)
  others_ignore(after, changes, i)
}

proof fn others_ignore(entries: [Entry], changes: [Change], i: Size) {
  require i < changes.size
  claim others(without(entries, changes[i].subject()), changes) == others(entries, changes)
}
