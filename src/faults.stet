// What the daemon has reported about its clips and feeds.

must only panic explicitly

import ./timeline { MediaId }

pub type Faults { pub readonly failed: Set<MediaId> = Set() }

pub fn Faults.new() -> Faults { Faults {} }

pub fn Faults.has_failed(self, media: MediaId) -> Bool { @failed.has(media) }

pub fn Faults.add(edit self, media: MediaId) { @failed.add(media) }

pub fn Faults.restore(edit self, media: MediaId) { _ = @failed.swap_remove(media) }
