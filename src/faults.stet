// What the daemon has reported about its clips and feeds.

must only panic explicitly

import ./items { Entry }
import ./timeline { Frame, MediaId }

pub type Faults {
  pub readonly failed: Set<MediaId> = Set(),

  // For media that has been restored, the frame by which it had worked for a whole preroll again.
  pub readonly recovered: Map<MediaId, Frame> = Map(),
}

pub fn Faults.new() -> Faults { Faults {} }

pub fn Faults.has_failed(self, media: MediaId) -> Bool { @failed.has(media) }

pub fn Faults.recovered_by(self, media: MediaId) -> Frame { @recovered.get(media) else 0 }

// The program's media was restored less than the preroll before its fixed start.
pub fn Faults.is_late(self, entry: Entry) -> Bool {
  entry.fixed_start is some(start) and start < @recovered_by(entry.media)
}

// The item's media works, and did so in time for any fixed start that it has.
pub spec fn Faults.spares(self, entry: Entry) -> Bool {
  not @failed.has(entry.media)
    and if entry.fixed_start is some(start) and @recovered.get(entry.media) is some(frame) {
      frame <= start
    }
}

pub fn Faults.add(edit self, media: MediaId) { @failed.add(media) }

pub fn Faults.restore(edit self, media: MediaId, prepared_by: Frame) {
  if not @failed.has(media) { return }

  _ = @failed.swap_remove(media)
  @recovered[media] = prepared_by
}
