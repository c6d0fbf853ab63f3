import ./arch { Arch, Friction, CarriedWeight, Joint, Point, Weight }
import ./thrust { Line, Waypoint, line_through }
import ./verdict { Verdict, judge }

pub fn joint(inner: (Int, Int), outer: (Int, Int)) -> Joint {
  Joint { inner: Point { x: inner.0, y: inner.1 }, outer: Point { x: outer.0, y: outer.1 } }
}

// Two 1 kN stones that lean together, with level beds and an upright joint at the crown. It's
// simple enough to work out by hand.
pub fn gable(friction: Friction = 100, loads: List<CarriedWeight> = []) -> Arch {
  Arch {
    joints: [
      joint((-1500, 0), (-2500, 0)), joint((0, 1500), (0, 2500)), joint((1500, 0), (2500, 0)),
    ],
    stones: [Weight { newtons: 1000, x: -1000 }, Weight { newtons: 1000, x: 1000 }],
    loads,
    friction,
  }
}

// The gable's line that starts `reach` to either side of the middle, and rises to `height`.
pub fn gable_line(arch: Arch, reach: Int, height: Int) -> Line {
  line_through(arch, waypoint(0, -reach, 0), waypoint(1, 0, height), waypoint(2, reach, 0))
    else panic("the points are in a row")
}

pub fn judge_gable(reach: Int, height: Int, friction: Int = 100) -> Verdict {
  leaning = gable(friction: friction)
  judge(leaning, gable_line(leaning, reach, height))
}

pub fn waypoint(at: Int, x: Int, y: Int) -> Waypoint {
  Waypoint { joint: at, point: Point { x, y } }
}
