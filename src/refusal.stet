import ./timeline { ItemId, MediaId }

// Why a call was refused. A call that's refused changes nothing.
pub type Refusal =
  // The settings don't have 0 <= preroll < notice <= horizon < `end_of_time`.
  | bad_settings

  // The frame is negative, or isn't before `end_of_time`.
  | bad_frame

  // The frame is before the one that the channel has reached.
  | clock_went_back

  // The item's length isn't from 1 to `end_of_time`, or its `shortest` isn't from 1 to its length.
  | bad_length(ItemId)

  // The channel has seen this id before.
  | duplicate_item(ItemId)

  // The item's fixed start isn't after those before it and before those after it.
  | out_of_order(ItemId)

  // The item couldn't be prepared before its fixed start.
  | too_soon(ItemId)

  // The channel has never been given this item.
  | unknown_item(ItemId)

  // The item has ended, been cut, missed its turn or been removed. That's usual when a live program
  // ends after a fixed start has cut it, and the daemon needn't do anything.
  | already_over(ItemId)

  | not_live(ItemId)

  // An end that's still to come can only be given for the live program on air, or for a rest.
  | not_on_air(ItemId)

  // An optional item can't be taken or have a fixed start, since a program might be cut for it.
  | not_a_program(ItemId)

  // The item is on air, so an edit or a take can't name it, and its start can't be changed. Or it's
  // a rest, which can't be replaced or given a fixed start.
  | already_started(ItemId)

  // The filler's length isn't from 1 to `end_of_time`, or its `shortest` isn't from 1 to its
  // length.
  | bad_filler(MediaId)

  | duplicate_filler(MediaId)

  // This program has been taken, and has yet to go on air.
  | take_pending(ItemId)

  // The program can't be taken, since only `set_fixed_start` or an edit changes its start.
  | has_fixed_start(ItemId)

  | media_has_failed(ItemId)

  // A fixed start would come by the frame at which the program is ready to be taken.
  | fixed_start_comes_first(ItemId)
