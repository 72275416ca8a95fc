// A stretch of air time in which every frame has exactly one source.

must only panic explicitly

// Every plan runs up to this frame, which is over 100,000 years in at 60 frames a second.
export const end_of_time = 1 << 48

// A frame's number on the daemon's clock, or a count of frames.
pub type Frame = Int where 0 <= it <= end_of_time
pub type Length = Int where 1 <= it <= end_of_time

// Nothing is planned past the end of time, so any later frame is as good as that one.
pub fn frames_after(frame: Frame, count: Frame) -> Frame { min(frame + count, end_of_time) }

// The daemon's own number for one entry in the running order.
pub type ItemId = Int

// The daemon's own number for a clip or a live feed. Several items may share one.
pub type MediaId = Int

// What viewers see. The holding picture is always ready, and can last for any time.
pub type Source = holding | item(ItemId) | filler(MediaId)

// The source is on air from `start` up to, but not including, `end`.
pub data Slot { start: Frame, end: Frame, source: Source }

pub fn Slot.length(self) -> Int { @end - @start }

pub type Timeline {
  pub readonly start: Frame,
  pub readonly end: Frame,
  pub readonly slots: List<Slot>,
}
  claim tiles(@slots, @start, @end)

// The slots cover the frames from `start` up to `end`, with no gap and no overlap.
pub spec fn tiles(slots: [Slot], start: Int, end: Int) -> Bool {
  if slots.size == 0 { return start == end }
  slots[0].start == start
    and slots[slots.size - 1].end == end
    and (every slot in slots { start <= slot.start < slot.end <= end })
    and (every i in 1..slots.size { slots[i - 1].end == slots[i].start })
    and every i, slot in slots {
      every j in 0..i { slots[j].end <= slot.start }
    }
}

// The later slots begin with the earlier ones, except that a holding picture may have grown.
pub spec fn keeps(before: [Slot], after: [Slot]) -> Bool {
  before.size <= after.size and every i, slot in before {
    after[i].source == slot.source and (slot.source is :holding or after[i] == slot)
  }
}

// The later slots are the earlier ones, less what came before `frame` in the first of them.
pub spec fn is_rest_of(after: [Slot], before: [Slot], frame: Int) -> Bool {
  gone = before.size - after.size
  before.size > 0
    and before[0].start < frame <= before[0].end
    and gone == (if frame == before[0].end { 1 } else { 0 })
    and every i, slot in after {
      slot.source == before[i + gone].source
        and slot.end == before[i + gone].end
        and (i + gone == 0 or slot == before[i + gone])
    }
}

// The ath slot is over by `frame`, and no item comes between them.
pub spec fn leads_up_to(slots: [Slot], a: Int, frame: Int) -> Bool {
  0 <= a < slots.size and slots[a].end <= frame and every b in a + 1..slots.size {
    if slots[b].source is :item(_) { slots[b].start >= frame }
  }
}

// The source gets at least this many frames in one piece.
pub spec fn gives(slots: [Slot], source: Source, frames: Int) -> Bool {
  frames <= 0 or any slot in slots { slot.source == source and slot.end - slot.start >= frames }
}

pub spec fn plays(slots: [Slot], source: Source) -> Bool {
  any slot in slots { slot.source == source }
}

// If the source is played at all, it's played up to this frame.
pub spec fn never_cuts(slots: [Slot], source: Source, end: Int) -> Bool {
  every slot in slots { slot.source != source or slot.end >= end }
}

pub fn Timeline.new(start: Frame) -> Timeline { Timeline { start, end: start, slots: [] } }

// Puts the source on air from the timeline's end up to `end`.
pub fn Timeline.add(edit self, source: Source, end: Frame) {
  require end > @end

  @slots.push(Slot { start: @end, end, source })
  @end = end
}

// Shows the holding picture up to `end`, if the timeline stops short of it.
pub fn Timeline.hold_until(edit self, end: Frame) {
  if end <= @end { return }

  if edit @slots.last() is some(last) and last.source is :holding {
    last.end = end
    @end = end
  } else {
    @add(:holding, end)
  }
}

// Forgets the frames before `frame`, which is within the first slot or at its end.
pub fn Timeline.skip_to(edit self, frame: Frame) {
  require @slots.size > 0 and @start <= frame <= @slots[0].end
  claim @start == frame and @end == old @end
  claim if frame > old @start { is_rest_of(@slots, old @slots, frame) }

  if frame == @slots[0].end { _ = @slots.remove(0) } else { @slots[0].start = frame }
  @start = frame
}
