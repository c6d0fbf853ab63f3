// Arches to start from.
import ../geometry/compass
import ../geometry/ring { Shape }
import ./pins { Pin, Pins, centred }
import ./study { Load, Study }

pub table Preset | label: Str {
  semicircle     | "Semicircle"
  segmental      | "Segmental"
  pointed        | "Pointed"
  basket         | "Basket"
  catenary       | "Catenary"
  horseshoe      | "Horseshoe"
  flat           | "Flat"
  rampant        | "Rampant"
}

pub fn Preset.shape(self) -> Shape {
  match self {
    :semicircle => compass.circular(3000.0, 600.0, 90.0, 0.0)
    :segmental => compass.circular(4200.0, 500.0, 50.0, -1600.0)
    :pointed => compass.pointed(4000.0, 550.0, 1500.0)
    :basket => compass.elliptical(3200.0, 2000.0, 650.0, 700.0)
    :catenary => compass.catenary(2850.0, 1550.0, 280.0)
    :horseshoe => compass.circular(2600.0, 480.0, 106.0, 900.0)
    :flat => compass.flat(2400.0, 750.0, 2000.0)
    :rampant => compass.ramped(compass.circular(3600.0, 520.0, 60.0, -1500.0), 28)
  }
}

// The middles of a flat arch's joints are in a row, so its pins have to start elsewhere.
pub fn Preset.pins(self) -> Pins {
  if self != :flat { return centred }
  [
    Pin { ..centred[0], across: 200 },
    Pin { ..centred[1], across: 700 },
    Pin { ..centred[2], across: 200 },
  ]
}

// The page opens on a puzzle: this line escapes, though there's another that fits.
pub const opening = Study {
  shape: Preset.semicircle.shape(),
  loads: [Load { place: 370, kilonewtons: 20 }],
}
