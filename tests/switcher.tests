// A daemon that does nothing but make the switches that it's given.

import /src/cues { Instruction }
import /src/timeline { Source }

pub type Switcher { switches: Map<Int, Source> = Map(), pub readonly on_air: Source = :holding }

pub fn Switcher.new() -> Switcher { Switcher {} }

pub fn Switcher.obey(edit self, instructions: [Instruction]) {
  for instruction in instructions {
    match instruction {
      :switch_to(switch) => @switches[switch.at] = switch.source
      :cancel(switch) => _ = @switches.swap_remove(switch.at)
      :prepare(_) | :release(_) => {}
    }
  }
}

// Makes any switch that's due at this frame, and returns the frame's source.
pub fn Switcher.air(edit self, now: Int) -> Source {
  @on_air = @switches.get(now) else @on_air
  @on_air
}
