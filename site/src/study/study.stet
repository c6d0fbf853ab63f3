// All that a person chooses. Everything else on the page is worked out from a Study.
import ../geometry/ring { Shape }
import ../statics/arch { Friction }
import ./pins { Pins, Place }

pub const min_stones = 3
pub const max_stones = 41
pub const max_loads = 6
pub const max_load_kilonewtons = 150

pub type StoneCount = Int where min_stones <= it <= max_stones
pub type LoadSize = Int where 1 <= it <= max_load_kilonewtons

pub table Material | label: Str  | kilonewtons_per_cubic_metre: Int {
  tuff             | "Tuff"      | 14
  brick            | "Brick"     | 18
  sandstone        | "Sandstone" | 22
  granite          | "Granite"   | 27
}

// A weight that hangs from a hook in the inner curve.
pub data Load { place: Place, kilonewtons: LoadSize }
pub type Loads = List<Load> where it.size <= max_loads

pub data Study {
  shape: Shape,
  stone_count: StoneCount = 15,
  material: Material = :sandstone,
  friction: Friction = 60,
  loads: Loads = [],
  pins: Pins = pins.centred,
}
