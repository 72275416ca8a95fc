// An operator's changes to the running order. They're made on a draft, so that one bad change
// leaves the order as it was.

must only panic explicitly

import ./items { Entry, Item }
import ./order { Order }
import ./refusal { Refusal }
import ./timeline { Frame, ItemId }

// `before` is the waiting item that it goes before. Without one, it goes at the end.
pub data Insertion { item: Item, before: ItemId? = none }

// `before` is the waiting item that it goes before. Without one, it goes at the end.
pub data Move { id: ItemId, before: ItemId? = none }

pub type Change =
  // Adds a new item, which is checked as when it's appended.
  | insert(Insertion)

  // Takes out a waiting item, with its fixed start. Its id stays used, and its trailers are stale.
  | remove(ItemId)

  // Moves a waiting item, which keeps its fixed start.
  | move(Move)

  // Gives the waiting item with this id new details. It keeps its place and its trailers.
  | replace(Item)

// What the changes are checked against, besides the order.
pub data Terms {
  // No fixed start may be given for a frame before this.
  earliest: Frame,
  on_air: ItemId? = none,

  // The items that are over, though their turn hasn't come.
  ended: Set<ItemId> = Set(),
}

// Its fixed starts may be out of order, until the last change has been made.
pub data Draft { entries: List<Entry>, removed: Set<ItemId> = Set() }

pub fn Draft.apply(edit self, change: Change, order: Order, terms: Terms) fails Refusal {
  match change {
    :insert(insertion) => {
      entry = Entry.of(insertion.item)
      if @position(entry.id) is not none or @is_gone(entry.id, order) {
        fail :duplicate_item(entry.id)
      }

      entry.check_start(terms.earliest)
      @entries.insert(@place_before(insertion.before, order, terms), entry)
    }
    :remove(id) => {
      @entries.remove(@waiting_position(id, order, terms))
      @removed.add(id)
    }
    :move(move) => {
      from = @waiting_position(move.id, order, terms)
      to = @place_before(move.before, order, terms)
      entry = @entries.remove(from)
      @entries.insert(if to > from { to - 1 } else { to }, entry)
    }
    :replace(item) => {
      at = @waiting_position(item.id, order, terms)
      (was, entry) = (@entries[at], Entry.of(item))
      if was.is_rest { fail :already_started(item.id) }
      if entry.fixed_start != was.fixed_start or entry.media != was.media {
        entry.check_start(terms.earliest)
      }

      @entries[at] = entry
    }
  }
}

fn Draft.position(self, id: ItemId) -> Size? { @entries.find_where(entry => entry.id == id) }

fn Draft.is_gone(self, id: ItemId, order: Order) -> Bool { order.past.has(id) or @removed.has(id) }

fn Draft.waiting_position(self, id: ItemId, order: Order, terms: Terms) -> Size fails Refusal {
  if terms.on_air == id { fail :already_started(id) }
  if @is_gone(id, order) or terms.ended.has(id) { fail :already_over(id) }
  @position(id) else fail :unknown_item(id)
}

fn Draft.place_before(self, before: ItemId?, order: Order, terms: Terms) -> Size fails Refusal {
  if before is some(id) { @waiting_position(id, order, terms) } else { @entries.size }
}
