// The fillers that are planned for one gap, in which each may air many times.

must only panic explicitly

import ./fillers { Filler, Offer }
import ./pool { Pool }
import ./queue { Queue }
import ../timeline { Frame, MediaId, frames_after }

// A reel has at most this many showings more than there are fillers, so that a distant fixed start
// doesn't make a call slow. Since those are repeats, it always reaches past the notice.
const most_repeats = 2000

// Returns false if the gap is too long for any one reel of these fillers.
pub fn could_fill(offers: [Offer], gap: Frame) -> Bool {
  offers.any(offer => gap / offer.filler.length <= offers.size + most_repeats)
}

// One airing of a filler. `ready` is the first frame at which it could have started.
pub data Showing { filler: Filler, ready: Frame, start: Frame, end: Frame }

pub fn Showing.length(self) -> Int { @end - @start }

pub type Reel {
  pub readonly start: Frame,
  pub readonly deadline: Frame,
  pub readonly showings: List<Showing> = [],

  // The frames that the showings take, and that they would if each were at its shortest.
  pub readonly total: Frame = 0,
  least: Frame = 0,

  // If the reel stops short only because it's so long, the gap has to be planned again by this
  // frame. That leaves enough showings still to come to fit the gap's end.
  pub readonly refill_by: Frame? = none,

  // The fillers that may be added, in their turn.
  pub readonly queue: Queue,
}
  claim @start <= @deadline and are_playable(@showings, @start, @deadline)
  claim @least <= @total <= (@showings.last()?.end else @start) - @start
  claim @total == @showings.sum(showing => showing.length())

pub fn Reel.new(take queue: Queue, start: Frame, deadline: Frame) -> Reel {
  proved require start <= deadline

  Reel { start, deadline, queue }
}

pub fn Reel.end(self) -> Frame { @showings.last()?.end else @start }

pub fn Reel.is_full(self) -> Bool { @total == @deadline - @start }

pub fn Reel.add(edit self, offer: Offer, start: Frame, end: Frame) {
  proved require @end() <= start and end <= @deadline
  proved require offer.filler.shortest <= end - start <= offer.filler.length
  claim every media: MediaId {
    if @names(media) { (old self).names(media) or media == offer.filler.media }
  }

  @total += end - start
  @least += offer.filler.shortest
  @showings.push(Showing { filler: offer.filler, ready: offer.ready, start, end })
  @queue.note_played(offer.filler.media, end)
}

pub fn Reel.is_ready(self, media: MediaId, start: Frame) -> Bool {
  @queue.offer_of(media) is some(offer) and offer.ready <= start
}

// Adds a showing and returns true, if the filler is on offer and that keeps all its rules.
pub fn Reel.play(edit self, media: MediaId, start: Frame, frames: Frame) -> Bool {
  claim (@start, @deadline) == old (@start, @deadline) and @names_no_more_than(old self)

  offer = @queue.offer_of(media) else return false
  is_playable = max(@end(), offer.ready) <= start <= @deadline - frames
    and offer.filler.shortest <= frames <= offer.filler.length
  if is_playable { @add(offer, start, start + frames) }
  is_playable
}

// Adds each of these showings, and returns false at the first that it can't.
pub fn Reel.play_all(edit self, showings: [Showing]) -> Bool {
  claim (@start, @deadline) == old (@start, @deadline) and @names_no_more_than(old self)

  for showing in showings {
    frames = max(showing.length(), 0)
    if not @play(showing.filler.media, showing.start, frames) { return false }
  }

  true
}

// Adds whole fillers in turn, as long as they fit, until it reaches this frame.
pub fn Reel.take_turns_until(edit self, frame: Frame) {
  claim (@start, @deadline) == old (@start, @deadline) and @names_no_more_than(old self)

  while @end() < frame and @showings.size < @queue.size() + most_repeats {
    offer = @queue.next_at(@end()) else return
    if not @play(offer.filler.media, max(offer.ready, @end()), offer.filler.length) { return }
  }
}

// Adds fillers in turn, each as soon as it's ready, until none of them fits even if those before it
// are shortened.
pub fn Reel.top_up(edit self) {
  claim (@start, @deadline) == old (@start, @deadline) and @showings.size >= old @showings.size

  // Nothing is added or shortened unless that leaves less holding picture.
  claim @total > old @total or @showings == old @showings
  claim @names_no_more_than(old self)

  most_showings = @queue.size() + most_repeats
  while @end() < @deadline {
    if @showings.size >= most_showings {
      @refill_by = @showings[most_showings - most_repeats / 2].start
      return
    }

    offer = @queue.next_at(@end()) else return
    start = max(offer.ready, @end())
    if start >= @deadline { return }

    if start + offer.filler.shortest <= @deadline {
      @add(offer, start, min(start + offer.filler.length, @deadline))
    } else if @squeezed_for(offer) is some(squeezed) {
      self = squeezed
    } else {
      // It won't fit later either. Those that are plainly too long go too, in the same step.
      room = @room()
      @queue.retain(other => other != offer and other.filler.shortest <= room)
    }
  }
}

// The frames that would be free if every showing were at its shortest.
pub fn Reel.room(self) -> Int { @deadline - @start - @least }

// Returns the reel with one more showing of this filler, if the others can be shortened to make
// room and that leaves less holding picture.
fn Reel.squeezed_for(self, offer: Offer) -> Reel? {
  claim if result is some(squeezed) { squeezed.adds_one_to(self) and squeezed.total > @total }
  claim if result is some(squeezed) and @names(offer.filler.media) {
    squeezed.names_no_more_than(self)
  }

  if offer.filler.shortest > @room() { return none }

  start = @deadline - offer.filler.shortest
  last = Showing { filler: offer.filler, ready: offer.ready, start, end: @deadline }
  showings = @ending_with(last, cuts_once: true) else @ending_with(last, cuts_once: false)
  squeezed = @closed_up(try showings)
  if squeezed.total > @total { squeezed } else { none }
}

// Works back from the last showing, and shortens or moves the others just as far as it needs, so
// the cuts fall as late as they can. A filler's pause can force a cut before that pause. With
// `cuts_once`, the showings during the pause then move up, and aren't cut for the same frames. That
// leaves less holding picture, but isn't always possible.
fn Reel.ending_with(self, last: Showing, cuts_once: Bool) -> List<Showing>? {
  proved require are_playable([last], @start, @deadline)
  claim if result is some(showings) {
    showings.size == @showings.size + 1 and are_playable(showings, @start, @deadline)
  }

  claim if result is some(showings) { have_same_fillers(showings, @showings + [last]) }

  // For each filler, the frames by which a showing now starts before it's ready. The one before
  // that has to end so much sooner.
  var early = Map<MediaId, Frame>(), showings = @showings + [last]
  for i in reverse 0..@showings.size {
    invariant showings.size == @showings.size + 1 and are_playable(showings[i..], @start, @deadline)

    next = showings[i + 1]
    if next.start < next.ready { early[next.filler.media] = next.ready - next.start }

    showing = @showings[i]
    end = min(next.start, showing.end - (early.swap_remove(showing.filler.media) else 0))
    moved = if cuts_once { early.values().max() else 0 } else { 0 }
    cut = min(max(showing.end - end - moved, 0), showing.length() - showing.filler.shortest)
    start = end - (showing.length() - cut)
    if start < @start { return none }

    showings[i] = Showing { ..showing, start, end }
  }

  if early.is_empty() and showings[0].ready <= showings[0].start { showings } else { none }
}

// Returns a reel of these showings. A cut can leave a later filler ready sooner, and it then starts
// sooner, and plays for longer if it may.
fn Reel.closed_up(self, showings: [Showing]) -> Reel {
  proved require are_playable(showings, @start, @deadline)
  claim (result.start, result.deadline) == (@start, @deadline)
    and result.showings.size == showings.size
  claim every media: MediaId {
    if result.names(media) { @queue.has(media) or is_shown(showings, media) }
  }

  var closed = Reel(@queue, @start, @deadline), pause_ends = Map<MediaId, Frame>()
  for showing in showings {
    filler = showing.filler
    ready = pause_ends.get(filler.media) else showing.ready
    start = min(max(closed.end(), ready), showing.start)
    closed.add(Offer { filler, ready }, start, min(start + filler.length, showing.end))
    pause_ends[filler.media] = frames_after(closed.end(), @queue.pause)
  }

  closed
}

spec fn is_shown(showings: [Showing], media: MediaId) -> Bool {
  any showing in showings { showing.filler.media == media }
}

// The reel has this filler, or may add it.
pub spec fn Reel.names(self, media: MediaId) -> Bool {
  @queue.has(media) or is_shown(@showings, media)
}

pub spec fn Reel.names_no_more_than(self, earlier: Reel) -> Bool {
  every media: MediaId {
    if @names(media) { earlier.names(media) }
  }
}

pub spec fn Reel.draws_on(self, pool: Pool) -> Bool {
  every media: MediaId {
    if @names(media) { pool.has(media) }
  }
}

spec fn have_same_fillers(a: [Showing], b: [Showing]) -> Bool {
  a.size == b.size and every i, showing in a { showing.filler == b[i].filler }
}

spec fn Reel.adds_one_to(self, earlier: Reel) -> Bool {
  (@start, @deadline) == (earlier.start, earlier.deadline)
    and @showings.size == earlier.showings.size + 1
}

// They don't overlap, and each is for a length that its filler permits.
pub spec fn are_playable(showings: [Showing], start: Int, end: Int) -> Bool {
  every i, showing in showings {
    start <= showing.start
      and showing.end <= end
      and showing.filler.shortest <= showing.length() <= showing.filler.length
      and (i == 0 or showings[i - 1].end <= showing.start)
  }
}
