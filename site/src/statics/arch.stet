// An arch as statics sees it: a row of joints, and the weights between them.
//
// Lengths are whole millimetres, with y upward, and forces are whole newtons. Nothing in this
// folder is rounded, so a line that just touches a face is told apart from one that just misses.

pub data Point { x: Int, y: Int }

// The flat bed between two stones, or between a stone and its abutment.
pub data Joint { inner: Point, outer: Point }

// A force that acts straight down, along the vertical at x.
pub data Weight { newtons: Int, x: Int }

// A weight that one stone carries besides its own: its share of the fill, or its part of a load.
pub data CarriedWeight { stone: Int, newtons: Int, x: Int }

// The coefficient of friction, in hundredths.
pub type Friction = Int where 5 <= it <= 100

// Everything is numbered from the left, so stone i lies between joints i and i + 1.
pub data Arch {
  joints: List<Joint>,
  stones: List<Weight>,
  fill: List<CarriedWeight> = [],
  loads: List<CarriedWeight>,
  friction: Friction,
}
  where joints.size == stones.size + 1
    and fill.all(share => 0 <= share.stone < stones.size)
    and loads.all(load => 0 <= load.stone < stones.size)

// Several weights added up, with their moment about x = 0.
pub data Burden { newtons: Int, moment: Int }

// The weight of all that lies to the left of a joint.
pub spec fn weight_before(arch: Arch, joint: Int) -> Int {
  require 0 <= joint <= arch.stones.size

  arch.stones[..joint].sum(stone => stone.newtons)
    + arch.fill.sum(share => if share.stone < joint { share.newtons } else { 0 })
    + arch.loads.sum(load => if load.stone < joint { load.newtons } else { 0 })
}

// The moment of all that lies to the left of a joint.
pub spec fn moment_before(arch: Arch, joint: Int) -> Int {
  require 0 <= joint <= arch.stones.size

  arch.stones[..joint].sum(stone => stone.newtons * stone.x)
    + arch.fill.sum(share => if share.stone < joint { share.newtons * share.x } else { 0 })
    + arch.loads.sum(load => if load.stone < joint { load.newtons * load.x } else { 0 })
}

pub fn Arch.burden_before(self, joint: Int) -> Burden {
  require 0 <= joint < @joints.size
  claim result.newtons == weight_before(self, joint)
  claim result.moment == moment_before(self, joint)

  stones = @stones[..joint]
  (fill, loads) = (carried_before(@fill, joint), carried_before(@loads, joint))
  Burden {
    newtons: stones.sum(stone => stone.newtons) + fill.newtons + loads.newtons,
    moment: stones.sum(stone => stone.newtons * stone.x) + fill.moment + loads.moment,
  }
}

fn carried_before(weights: [CarriedWeight], joint: Int) -> Burden {
  Burden {
    newtons: weights.sum(it => if it.stone < joint { it.newtons } else { 0 }),
    moment: weights.sum(it => if it.stone < joint { it.newtons * it.x } else { 0 }),
  }
}

pub fn Arch.stones_weight(self) -> Int { @stones.sum(stone => stone.newtons) }

pub fn Arch.fill_weight(self) -> Int { @fill.sum(share => share.newtons) }

pub fn Arch.loads_weight(self) -> Int { @loads.sum(load => load.newtons) }

pub fn Arch.total_weight(self) -> Int {
  claim result == @stones_weight() + @fill_weight() + @loads_weight()

  @burden_before(@stones.size).newtons
}

// Every weight is counted exactly once. The count starts from nothing, and passing a stone adds
// that stone and what it carries, each where it acts, and nothing else.
pub proof fn counts_each_weight_once(arch: Arch, index: Int) {
  require 0 <= index < arch.stones.size

  spec stone = arch.stones[index]
  spec fill = arch.fill.filter(share => share.stone == index)
  spec loads = arch.loads.filter(load => load.stone == index)
  claim weight_before(arch, 0) == 0 and moment_before(arch, 0) == 0
  claim weight_before(arch, index + 1) - weight_before(arch, index)
    == stone.newtons + fill.sum(it => it.newtons) + loads.sum(it => it.newtons)
  claim moment_before(arch, index + 1) - moment_before(arch, index)
    == stone.newtons * stone.x
      + fill.sum(it => it.newtons * it.x)
      + loads.sum(it => it.newtons * it.x)

  passing_adds(arch.fill, index)
  passing_adds(arch.loads, index)
}

// Passing a stone adds just the weights that are on it.
proof fn passing_adds(weights: [CarriedWeight], index: Int) {
  spec on_it = weights.filter(it => it.stone == index)
  claim weights.sum(it => if it.stone < index + 1 { it.newtons } else { 0 })
    == weights.sum(it => if it.stone < index { it.newtons } else { 0 })
      + on_it.sum(it => it.newtons)
  claim weights.sum(it => if it.stone < index + 1 { it.newtons * it.x } else { 0 })
    == weights.sum(it => if it.stone < index { it.newtons * it.x } else { 0 })
      + on_it.sum(it => it.newtons * it.x)
}
