// Looks for the heaviest weight that one load can have.
//
// A load can steady an arch as well as upset it, so a weight with no line says nothing about a
// heavier one. The weights are gone through one by one, from the heaviest down.
import ../statics/arch { Arch }
import ../study/masonry { build }
import ../study/pins { Pins, try_pins }
import ../study/study { LoadSize, Study, max_load_kilonewtons }
import ./propose { best_case }
import ./search { search }

// The study with that weight, and with pins from which the search for the safest line finds one.
// This is none if no line is found at any weight.
pub fn greatest_load(plan: Study, index: Int) -> Study? {
  arches = List.filled_by(max_load_kilonewtons, at => arch_with(plan, index, at + 1))
  var at = try last_with_line(arches, plan.pins, plan.loads[index].kilonewtons - 1)

  // The pins that are found may fit a heavier weight too, at which the search just missed a line.
  var pins = plan.pins
  loop {
    found = safest_pins(arches[at], copy pins)
    further = arches[at + 1..].find_last_where(loaded => fits(loaded, found)) else break
    (at, pins) = (at + 1 + further, found)
  }

  Study { ..plan.with_weight(index, at + 1), pins }
}

// A search that fails is slow, so it's only made where it has a chance, and on the present arch.
fn last_with_line(arches: [Arch], pins: Pins, present: Int) -> Int? {
  var misses = 0
  for at, loaded in reverse arches {
    has_chance = best_case(loaded) <= allowance_after(misses)
    if fits(loaded, pins) or ((has_chance or at == present) and finds_line(loaded, pins)) {
      return at
    }

    if has_chance { misses += 1 }
  }

  none
}

// An arch can fit too tightly to be pinned down at every weight, as when the load is on a springing
// and the trouble is elsewhere. Missing them all would take seconds. So after ten misses, each asks
// for a little more room, up to the 2% with which the search is reliable.
fn allowance_after(misses: Int) -> F64 { 1.0 - 0.002 * F64((misses - 10).clamp(0, 10)) }

fn arch_with(plan: Study, index: Int, kilonewtons: LoadSize) -> Arch {
  build(plan.with_weight(index, kilonewtons))?.arch else panic("the shape can't be built")
}

fn fits(loaded: Arch, pins: Pins) -> Bool { try_pins(loaded, pins).is_accepted() }

fn finds_line(loaded: Arch, pins: Pins) -> Bool { search(loaded, pins, :safest) is :found(_) }

fn safest_pins(loaded: Arch, pins: Pins) -> Pins { search(loaded, pins, :safest).trial().pins }
