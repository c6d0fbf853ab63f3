// Looks for the heaviest weight that one load can have.
//
// A load can steady an arch as well as upset it, so a weight with no line says nothing about a
// heavier one. The weights are gone through one by one, from the heaviest down.
import ../statics/arch { Arch }
import ../study/analysis { Analysis }
import ../study/masonry { build, is_as_if_rebuilt }
import ../study/pins { Pins, try_pins }
import ../study/study { LoadSize, Study, max_load_kilonewtons }
import ./propose { best_case }
import ./search { search }

// The study with that weight, and with pins from which the search for the safest line finds one.
// This is none if no line is found at any weight.
pub fn greatest_load(start: Analysis, index: Int) -> Study? {
  require 0 <= index < start.study.loads.size

  spec had = start.study.loads[index].kilonewtons
  spec limit = if result is some(best) { best.loads[index].kilonewtons } else { 0 }
  claim if result is some(best) {
    best == Study { ..start.study.with_weight(index, limit), pins: best.pins }
      and finds_line(arch_with(start, index, limit), best.pins)
  }

  claim if finds_line(arch_with(start, index, had), start.study.pins) { limit >= had }
  claim every heavier in limit + 1..=max_load_kilonewtons {
    not fits(arch_with(start, index, heavier), start.study.pins)
  }

  spec shown = if result is some(best) { best } else { start.study }
  spec weight = if limit > 0 { limit } else { had }
  claim every heavier in limit + 1..=max_load_kilonewtons {
    not fits(
      arch_with(start, index, heavier),
      safest_pins(arch_with(start, index, weight), shown.pins),
    )
  }

  plan = start.study
  arches = List.filled_by(max_load_kilonewtons, at => arch_with(start, index, at + 1))
  present = plan.loads[index].kilonewtons - 1
  var at = last_with_line(arches, plan.pins, present) else -1

  // The pins that would be shown may fit a heavier weight, at which the search just missed a line.
  // If it missed them all, those are the pins of its nearest miss.
  var pins = plan.pins
  spec first = at
  loop {
    invariant first <= at < arches.size
    invariant (at == first and pins == plan.pins) or (at >= 0 and fits(arches[at], pins))

    found = safest_pins(arches[if at < 0 { present } else { at }], copy pins)
    further = arches[at + 1..].find_last_where(loaded => fits(loaded, found)) else break
    (at, pins) = (at + 1 + further, found)
  }

  if at < 0 { return none }
  Study { ..plan.with_weight(index, at + 1), pins }
}

// A search that fails is slow, so it's only made where it has a chance, and on the present arch.
fn last_with_line(arches: [Arch], pins: Pins, present: Int) -> Int? {
  claim if result is some(at) { 0 <= at < arches.size and finds_line(arches[at], pins) }
  claim every later in (result else -1) + 1..arches.size {
    not fits(arches[later], pins) and (later != present or not finds_line(arches[later], pins))
  }

  var misses = 0
  for at, loaded in reverse arches {
    has_chance = best_case(loaded) <= allowance_after(misses)
    if (has_chance or at == present or fits(loaded, pins)) and finds_line(loaded, pins) {
      return at
    }

    if has_chance { misses += 1 }
  }

  none
}

// An arch can fit too tightly to be pinned down at every weight, as when the load is on a springing
// and the trouble is elsewhere. Missing them all would take seconds. So after ten misses, each asks
// for a little more room, up to the 2% with which the search is reliable.
fn allowance_after(misses: Int) -> F64 { 1.0 - 0.002 * F64((misses - 10).clamp(0, 10)) }

pub fn arch_with(start: Analysis, index: Int, kilonewtons: LoadSize) -> Arch {
  claim if build(start.study.with_weight(index, kilonewtons)) returns built {
    built?.arch == result
  }

  weighed = start.study.with_weight(index, kilonewtons)
  proof is_as_if_rebuilt(start.study, start.masonry, weighed)
  start.masonry.arch_under(weighed.loads)
}

pub fn fits(loaded: Arch, pins: Pins) -> Bool {
  claim result == (try_pins(loaded, pins).verdict is some(judged) and judged.is_accepted)

  try_pins(loaded, pins).is_accepted()
}

pub fn finds_line(loaded: Arch, pins: Pins) -> Bool { search(loaded, pins, :safest) is :found(_) }

pub fn safest_pins(loaded: Arch, pins: Pins) -> Pins { search(loaded, pins, :safest).trial().pins }
