// Divides a weight among the stones in whole newtons, with none lost to rounding or made by it.
import ../geometry/vec { nearest_int }
import ../statics/arch { CarriedWeight }

// How much of something is over one stone, in any unit, and the x of that part's centre.
pub data Portion { size: Size, x: Int }

// `moment` is the size times the x of its centre.
pub fn Portion.measured(size: F64, moment: F64) -> Portion {
  whole = nearest_int(size)
  Portion { size: whole, x: if whole == 0 { 0 } else { nearest_int(moment / size) } }
}

// There's a portion for each stone, and it gets a share, even if that's nothing.
pub fn share_out(newtons: Size, portions: [Portion]) -> List<CarriedWeight> {
  require portions.sum(it => it.size) > 0 or newtons == 0
  claim result.size == portions.size and result.sum(share => share.newtons) == newtons
  claim every at, share in result {
    share.stone == at and share.x == portions[at].x and is_fair(share, newtons, portions)
  }

  // The harm to rule out is a stone that's lifted, or is given something that isn't over it.
  claim every at, share in result {
    share.newtons >= 0 and (portions[at].size > 0 or share.newtons == 0)
  }

  whole = max(portions.sum(it => it.size), 1)
  var shares = List<CarriedWeight>(), carry = whole / 2
  for stone, portion in portions {
    invariant shares.size == stone and 0 <= carry < whole
    invariant shares.sum(it => it.newtons) * whole + carry
      == newtons * portions[..stone].sum(it => it.size) + whole / 2
    invariant every at, share in shares {
      share.stone == at
        and share.x == portions[at].x
        and is_fair(share, newtons, portions)
        and share.newtons >= 0
        and (portions[at].size > 0 or share.newtons == 0)
    }

    due = newtons * portion.size + carry
    shares.push(CarriedWeight { stone, newtons: due / whole, x: portion.x })
    carry = due % whole
  }

  shares
}

// The share is in proportion to its stone's portion, to less than a newton.
spec fn is_fair(share: CarriedWeight, newtons: Int, portions: [Portion]) -> Bool {
  require 0 <= share.stone < portions.size

  whole = portions.sum(it => it.size)
  whole == 0 or (share.newtons * whole - newtons * portions[share.stone].size).abs() < whole
}
