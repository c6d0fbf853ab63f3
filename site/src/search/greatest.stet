// Looks for the heaviest weight that one load can have.
//
// A load can steady an arch as well as upset it, so a weight with no line says nothing about a
// heavier one. And the search can miss a line that only just fits, and yet find pins for it at
// another weight. So it's made at every weight, and all of its pins are tried from the heaviest
// down.
import ../statics/arch { Arch }
import ../study/analysis { Analysis }
import ../study/masonry { build, is_as_if_rebuilt }
import ../study/pins { Pins, pins_fit }
import ../study/study { LoadSize, Study, max_load_kilonewtons }
import ./search { proposed_pins, search, search_succeeds }

// The study with that weight, and with pins from which the search for the safest line finds one.
// This is none if no line is found at any weight.
pub fn greatest_load(start: Analysis, index: Int) -> Study? {
  require 0 <= index < start.study.loads.size

  spec limit = if result is some(best) { best.loads[index].kilonewtons } else { 0 }
  claim if result is some(best) {
    best == Study { ..start.study.with_weight(index, limit), pins: best.pins }
      and search_succeeds(arch_with(start, index, limit), best.pins)
  }

  claim if result is some(best) { is_within_reach(start, index, best.pins) }
  claim every heavier in limit + 1..=max_load_kilonewtons {
    every pins: Pins {
      if is_within_reach(start, index, pins) {
        not search_succeeds(arch_with(start, index, heavier), pins)
      }
    }
  }

  plan = start.study
  arches = List.filled_by(max_load_kilonewtons, at => arch_with(start, index, at + 1))

  offered = with_proposals(plan.pins, arches)
  prove every pins: Pins { offered.has(pins) == is_within_reach(start, index, pins) }
  (at, pins) = try last_with_line(arches, plan.pins, offered)
  Study { ..plan.with_weight(index, at + 1), pins }
}

// The pins that someone can come to by moving the load's slider and searching for the safest line.
pub spec fn is_within_reach(start: Analysis, index: Int, pins: Pins) -> Bool {
  pins == start.study.pins or any weight in 1..=max_load_kilonewtons {
    proposed_pins(arch_with(start, index, weight)) == pins
  }
}

// However many searches she makes, she comes to no others.
pub proof fn stays_within_reach(start: Analysis, index: Int, pins: Pins, weight: LoadSize) {
  require is_within_reach(start, index, pins)
  claim if search(arch_with(start, index, weight), pins, :safest) returns outcome {
    is_within_reach(start, index, outcome.trial().pins)
  }
}

fn with_proposals(current: Pins, arches: [Arch]) -> List<Pins> {
  claim every pins in result {
    pins == current or any loaded in arches { proposed_pins(loaded) == pins }
  }

  claim result.has(current)
  claim every loaded in arches {
    if proposed_pins(loaded) is some(pins) { result.has(pins) }
  }

  var offered: List<Pins> = [current]
  for loaded in arches {
    if proposed_pins(loaded) is some(pins) and not offered.has(pins) { offered.push(pins) }
  }

  offered
}

fn last_with_line(arches: [Arch], current: Pins, offered: [Pins]) -> (Int, Pins)? {
  proved require offered.has(current)
  proved require every loaded in arches {
    loaded.stones.size >= 2 and if proposed_pins(loaded) is some(own) { offered.has(own) }
  }

  claim if result is some((at, pins)) {
    0 <= at < arches.size and offered.has(pins) and search_succeeds(arches[at], pins)
  }

  claim every later in (result?.0 else -1) + 1..arches.size {
    every pins in offered { not search_succeeds(arches[later], pins) }
  }

  for at, loaded in reverse arches {
    if pins_for(loaded, current, offered) is some(pins) { return (at, pins) }
  }

  none
}

// Pins from which the search finds a line. The present ones are kept if they'll do.
fn pins_for(loaded: Arch, current: Pins, offered: [Pins]) -> Pins? {
  proved require loaded.stones.size >= 2 and offered.has(current)
  proved require if proposed_pins(loaded) is some(own) { offered.has(own) }
  claim if result is some(pins) { offered.has(pins) and search_succeeds(loaded, pins) }
  claim if result is none {
    every pins in offered { not search_succeeds(loaded, pins) }
  }

  fitting = try offered.first_where(pins => pins_fit(loaded, pins))
  [current, fitting].first_where(pins => search_succeeds(loaded, pins))
}

pub fn arch_with(start: Analysis, index: Int, kilonewtons: LoadSize) -> Arch {
  claim result.stones.size >= 2
  claim if build(start.study.with_weight(index, kilonewtons)) returns built {
    built?.arch == result
  }

  weighed = start.study.with_weight(index, kilonewtons)
  proof is_as_if_rebuilt(start.study, start.masonry, weighed)
  start.masonry.arch_under(weighed.loads)
}

pub fn safest_pins(loaded: Arch, pins: Pins) -> Pins { search(loaded, pins, :safest).trial().pins }
