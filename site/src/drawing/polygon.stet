// Lays out the force polygon. The weights go end to end down a load line, and the ray from the pole
// to each division is the force across one joint.
import ../geometry/vec { Vec }
import ../statics/arch { Arch, CarriedWeight }

pub const width = 300.0
pub const height = 340.0

// The box that the pole and the load line are fitted into.
const box_right = 262.0
const box_top = 16.0
const box_width = 232.0
const box_height = 280.0

// `class` says how it's drawn. A load looks the same whether it's hung or on top.
pub table Source | class: Literal {
  stone          | "stone"
  fill           | "fill"
  loads          | "iron"
}

// One stone's weight, its fill, or its part of the loads.
pub data Stretch { top: F64, bottom: F64, source: Source }

pub data Polygon {
  pole: Vec,
  divisions: List<Vec>,
  stretches: List<Stretch>,
  units_per_newton: F64,
}

pub fn lay_out(loaded: Arch, reaction: Vec) -> Polygon {
  total = F64(loaded.total_weight())
  above = max(-reaction.y, 0.0)
  depth = above + max(total, reaction.y)
  scale = min(box_height / depth, box_width / max(reaction.x.abs(), 1.0))

  // The load line holds still while the pole moves, until the pole needs more than half the box.
  spare = box_width - max(reaction.x.abs() * scale, box_width / 2.0)
  top = box_top + (box_height - depth * scale) / 2.0
  start = Vec(box_right - spare / 2.0 + min(reaction.x, 0.0) * scale, top + above * scale)
  divisions = List.filled_by(loaded.joints.size, joint => {
    start + Vec(0.0, F64(loaded.burden_before(joint).newtons) * scale)
  })

  var stretches = List<Stretch>()
  for at, stone in loaded.stones {
    var from = divisions[at].y
    for source in Source.all {
      newtons = match source {
        :stone => stone.newtons
        :fill => weight_on(at, loaded.fill)
        :loads => weight_on(at, loaded.loads)
      }

      if newtons == 0 { continue }
      stretches.push(Stretch { top: from, bottom: from + F64(newtons) * scale, source })
      from += F64(newtons) * scale
    }
  }

  pole = start + Vec(-reaction.x, reaction.y) * scale
  Polygon { pole, divisions, stretches, units_per_newton: scale }
}

fn weight_on(stone: Int, weights: [CarriedWeight]) -> Int {
  weights.sum(it => if it.stone == stone { it.newtons } else { 0 })
}
