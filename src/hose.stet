// Concrete that stands in the hose stiffens, and has to be purged.
import ./concrete { Ticks }

// The hose starts to stiffen when the flow is shut, and only pumping clears it. After this many
// ticks, it clogs if the flow is shut.
pub const clog_ticks = 60

// A purge pumps a litre to waste every few ticks, which makes 10 litres in 2 seconds.
const purge_ticks = 40
const ticks_per_purged_litre = 4

type StiffTicks = Ticks where it < clog_ticks
type PurgeTicks = Ticks where 1 <= it <= purge_ticks

pub type Hose = clear(stiff_for: StiffTicks) | clogged(ticks_left: PurgeTicks)

pub const fresh = Hose.clear(0)

// Returns the hose as it is after a tick in which the nozzle didn't pump.
pub fn Hose.after_tick(self, is_open: Bool) -> Hose {
  match self {
    :clear(stiff_for) => if stiff_for == 0 and is_open {
      self
    } else if stiff_for + 1 < clog_ticks {
      :clear(stiff_for + 1)
    } else if is_open {
      self  // The next step will clear it.
    } else {
      :clogged(purge_ticks)
    }
    :clogged(1) => fresh
    :clogged(ticks_left) => :clogged(ticks_left - 1)
  }
}

// Returns whether a purge pumps a litre in the coming tick.
pub fn Hose.is_spitting(self) -> Bool {
  self is :clogged(ticks_left) and ticks_left % ticks_per_purged_litre == 0
}
