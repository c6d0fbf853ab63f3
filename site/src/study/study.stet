// All that a person chooses. Everything else on the page is worked out from a Study.
import json { Json }
import ../geometry/curve { Curve, crown, handle_count }
import ../geometry/ring { Face, Ring, Shape, max_height, max_reach }
import ../statics/arch { Friction, Point }
import ./pins { Pin, Pins, Place, joints_of }

pub const min_stones = 3
pub const max_stones = 41
pub const max_loads = 6
pub const max_load_kilonewtons = 150

// The ends of the thickness slider, in centimetres.
pub const min_thickness_setting = 10
pub const max_thickness_setting = 120

pub type Thickness = Int where min_thickness_setting <= it <= max_thickness_setting
pub type StoneCount = Int where min_stones <= it <= max_stones
pub type LoadSize = Int where 1 <= it <= max_load_kilonewtons

pub table Material | label: Str  | kilonewtons_per_cubic_metre: Int {
  tuff             | "Tuff"      | 14
  brick            | "Brick"     | 18
  sandstone        | "Sandstone" | 22
  granite          | "Granite"   | 27
}

// A load hangs from a hook in the inner curve, or stands over the outer curve.
pub table Mounting | label: Str {
  hung             | "Hung"
  on_top           | "On top"
}

pub data Load { place: Place, kilonewtons: LoadSize, mounting: Mounting = :hung }
pub type Loads = List<Load> where it.size <= max_loads

pub const min_depth = -300
pub const max_depth = 150
pub const depth_step = 5
pub const min_fill_weight = 5
pub const max_fill_weight = 27

// The height of the fill's surface above the ring's highest point, in centimetres.
pub type Depth = Int where min_depth <= it <= max_depth and it % depth_step == 0
pub type FillWeight = Int where min_fill_weight <= it <= max_fill_weight

// The two settings are kept while it's off.
pub data Fill {
  is_on: Bool = false,
  depth_centimetres: Depth = 30,
  kilonewtons_per_cubic_metre: FillWeight = 18,
}

// What the thickness slider last did: the shape that it started from, and where it was left.
pub data Scaling { from: Shape, centimetres: Thickness }

fn Scaling.shape(self) -> Shape { @from.with_thickness(F64(@centimetres * 10)) }

pub data Study {
  shape: Shape,
  scaling: Scaling? = none,
  stone_count: StoneCount = 15,
  material: Material = :sandstone,
  friction: Friction = 60,
  fill: Fill = Fill {},
  loads: Loads = [],
  pins: Pins = pins.centred,
}

pub Study is Json

// Hangs another load, as far from the others as a few good places allow.
pub fn Study.with_new_load(self) -> Study {
  if @loads.size == max_loads { return self }

  places: List<Place> = [500, 630, 370, 720, 280, 565, 435]
  roomiest = places.min_by(place => -(@loads.map(load => (load.place - place).abs()).min() else 0))
  Study { ..self, loads: @loads + [Load { place: roomiest else 500, kilonewtons: 10 }] }
}

pub fn Study.without_load(self, index: Int) -> Study {
  Study { ..self, loads: @loads[..index] + @loads[index + 1..] }
}

pub fn Study.with_weight(self, index: Int, kilonewtons: LoadSize) -> Study {
  claim result == Study { ..self, loads: result.loads } and result.loads.size == @loads.size
  claim every at, load in @loads {
    result.loads[at] == if at == index { Load { ..load, kilonewtons } } else { load }
  }

  @with_load(index, Load { ..@loads[index], kilonewtons })
}

pub fn Study.with_place(self, index: Int, place: Place) -> Study {
  @with_load(index, Load { ..@loads[index], place })
}

pub fn Study.with_mounting(self, index: Int, mounting: Mounting) -> Study {
  @with_load(index, Load { ..@loads[index], mounting })
}

fn Study.with_load(self, index: Int, load: Load) -> Study {
  var loads = copy @loads
  loads[index] = load
  Study { ..self, loads }
}

// Every change in a run scales the shape that the run began with, so rounding doesn't build up.
pub fn Study.with_thickness(self, centimetres: Thickness) -> Study {
  scaling = Scaling { from: @unscaled_shape(), centimetres }
  shape = scaling.shape()
  Study { ..self, shape, scaling: if shape == scaling.from { none } else { scaling } }
}

// This alone decides whether a run goes on: it does while the shape is the one that the slider
// left. So other edits needn't end it, and a handle that's moved and put back hasn't. A link may
// hold any scaling at all.
fn Study.unscaled_shape(self) -> Shape {
  last = @scaling else return @shape
  if Ring.from_shape(last.from) is not none and last.shape() == @shape { last.from } else { @shape }
}

// A change of thickness leaves no trace in the ring that the next one gives, whatever else is
// edited between them. So a run of any length gives just what its last step would have alone.
pub proof fn is_like_one_slide(plan: Study, first: Thickness, edited: Study, last: Thickness) {
  require Ring.from_shape(plan.shape) is not none
  require edited == Study {
    ..plan.with_thickness(first),
    stone_count: edited.stone_count,
    material: edited.material,
    friction: edited.friction,
    fill: edited.fill,
    loads: edited.loads,
    pins: edited.pins,
  }

  claim if edited.with_thickness(last) returns run {
    if plan.with_thickness(last) returns slide { run.shape == slide.shape }
  }
}

// Another arch, with the same stones, fill and loads. Nothing of the last one is left in it, so it
// equals the same study however that was reached, and isn't kept beside it as a second.
pub fn Study.with_new_arch(self, shape: Shape, start: Pins) -> Study {
  Study { ..self, shape, scaling: none, pins: start }
}

// The surface moves by whole steps, and stops at the ends of its range.
pub fn Study.with_surface_raised(self, steps: Int) -> Study {
  depth = (@fill.depth_centimetres + steps * depth_step).clamp(min_depth, max_depth)
  Study { ..self, fill: Fill { ..@fill, depth_centimetres: depth } }
}

// The first and the last joint that a pin may go to, which keeps the three in order.
pub fn Study.pin_range(self, index: Int) -> (Int, Int) {
  joints = joints_of(@pins, @stone_count)
  first = if index == 0 { 0 } else { joints[index - 1] + 1 }
  last = if index == 2 { @stone_count } else { joints[index + 1] - 1 }
  (first, last)
}

pub fn Study.with_pin(self, index: Int, joint: Int, across: Int) -> Study {
  (first, last) = @pin_range(index)
  joints = joints_of(@pins, @stone_count)

  // The others are fixed where they are, in case this one had been crowding them out of place.
  var moved = List.filled_by(3, at => Pin.on_joint(joints[at], @stone_count, @pins[at].across))
  pin = Pin.on_joint(joint.clamp(first, last), @stone_count, across)
  if pin == moved[index] { return self }

  moved[index] = pin
  Study { ..self, pins: moved }
}

// Moves a handle on each of the given faces. With `mirrors`, its twin moves the opposite way.
pub fn Study.reshaped(self, faces: [Face], index: Int, by: Point, mirrors: Bool) -> Study {
  var shape = @shape
  if faces.has(:inner) { shape.inner = bent(@shape.inner, index, by, mirrors) }
  if faces.has(:outer) { shape.outer = bent(@shape.outer, index, by, mirrors) }
  Study { ..self, shape }
}

fn bent(take handles: Curve, index: Int, by: Point, mirrors: Bool) -> Curve {
  handles[index] = shifted(handles[index], if mirrors and index == crown { 0 } else { by.x }, by.y)
  twin = handle_count - 1 - index
  if mirrors and twin != index { handles[twin] = shifted(handles[twin], -by.x, by.y) }
  handles
}

fn shifted(point: Point, right: Int, up: Int) -> Point {
  Point {
    x: (point.x + right).clamp(-max_reach, max_reach),
    y: (point.y + up).clamp(0, max_height),
  }
}
