// Looks for the heaviest weight that one load can have.
//
// A load can steady an arch as well as upset it, so a weight with no line says nothing about a
// heavier one. And the search can miss a line that only just fits, and yet find pins for it at
// another weight. So it's made at every weight, and all of its pins are tried from the heaviest
// down.
import ../statics/arch { Arch }
import ../study/analysis { Analysis, analyse }
import ../study/masonry { build, is_as_if_rebuilt }
import ../study/pins { Pins, pins_fit }
import ../study/study { LoadSize, Study, max_load_kilonewtons }
import ./search { proposed_pins, search, search_succeeds }

// The study at that weight, with pins from which the search for the safest line finds one.
// This is none if no line is found at any weight.
pub fn greatest_load(start: Analysis, index: Int) -> Analysis? {
  require 0 <= index < start.study.loads.size

  spec limit = if result is some(best) { best.study.loads[index].kilonewtons } else { 0 }
  claim if result is some(best) {
    best.study == Study { ..start.study.with_weight(index, limit), pins: best.study.pins }
      and best.masonry.arch == arch_with(start, index, limit)
      and search_succeeds(best.masonry.arch, best.study.pins)
  }

  claim if result is some(best) { is_within_reach(start, index, best.study.pins) }
  claim every heavier in limit + 1..=max_load_kilonewtons { always_fails_at(start, index, heavier) }

  // The arch as it is now is one of those that are tried.
  claim start.masonry.arch == arch_with(start, index, start.study.loads[index].kilonewtons)

  options = Options(start, index)
  prove every pins: Pins {
    options.reachable.has(pins) == is_within_reach(start, index, pins)
  }

  prove start.study.with_weight(index, start.study.loads[index].kilonewtons) == start.study
  for weight in reverse 1..=max_load_kilonewtons {
    invariant every heavier in weight + 1..=max_load_kilonewtons {
      always_fails_at(start, index, heavier)
    }

    pins = options.pins_for(weight) else continue
    best = analyse(start.study.with_weight(index, weight))
      else panic("a load's weight doesn't change the shape")
    return best.with_pins(pins)
  }

  none
}

// The pins that someone can come to by moving the load's slider and searching for the safest line.
pub spec fn is_within_reach(start: Analysis, index: Int, pins: Pins) -> Bool {
  pins == start.study.pins or any weight in 1..=max_load_kilonewtons {
    proposed_pins(arch_with(start, index, weight)) == pins
  }
}

// However many searches she makes, she comes to no others.
pub proof fn stays_within_reach(start: Analysis, index: Int, pins: Pins, weight: LoadSize) {
  require is_within_reach(start, index, pins)
  claim if search(arch_with(start, index, weight), pins, :safest) returns outcome {
    is_within_reach(start, index, outcome.trial().pins)
  }
}

// The search fails at this weight, from any pins that are within reach.
pub spec fn always_fails_at(start: Analysis, index: Int, weight: LoadSize) -> Bool {
  every pins: Pins {
    if is_within_reach(start, index, pins) {
      not search_succeeds(arch_with(start, index, weight), pins)
    }
  }
}

// The arch at each weight of the load, and the pins to try on it: the present ones, and those that
// the search proposes at any weight.
type Options { arches: Map<LoadSize, Arch>, current: Pins, reachable: List<Pins> }
  claim @reachable.has(@current)
  claim every _, loaded in @arches {
    loaded.stones.size >= 2 and if proposed_pins(loaded) is some(own) { @reachable.has(own) }
  }

fn Options.new(start: Analysis, index: Int) -> Options {
  claim every weight in 1..=max_load_kilonewtons {
    result.arches.get(weight) is some(loaded) and is_arch_with(start, index, weight, loaded)
  }

  claim every pins in result.reachable { is_within_reach(start, index, pins) }
  claim result.current == start.study.pins

  var options = Options { arches: Map(), current: start.study.pins, reachable: [start.study.pins] }
  for weight in 1..=max_load_kilonewtons {
    invariant every lighter in 1..weight {
      options.arches.get(lighter) is some(loaded) and is_arch_with(start, index, lighter, loaded)
    }

    loaded = arch_with(start, index, weight)
    if proposed_pins(loaded) is some(own) and not options.reachable.has(own) {
      options.reachable.push(own)
    }

    options.arches[weight] = loaded
  }

  options
}

// Pins from which the search finds a line at that weight. The present ones are kept if they'll do.
fn Options.pins_for(self, weight: LoadSize) -> Pins? {
  require @arches.has(weight)
  claim if result is some(pins) {
    @reachable.has(pins) and search_succeeds(@arches[weight], pins)
  } else {
    every pins in @reachable { not search_succeeds(@arches[weight], pins) }
  }

  loaded = @arches[weight]
  fitting = try @reachable.first_where(pins => pins_fit(loaded, pins))
  [@current, fitting].first_where(pins => search_succeeds(loaded, pins))
}

pub fn arch_with(start: Analysis, index: Int, kilonewtons: LoadSize) -> Arch {
  claim result.stones.size >= 2
  claim if build(start.study.with_weight(index, kilonewtons)) returns built {
    built?.arch == result
  }

  weighed = start.study.with_weight(index, kilonewtons)
  proof is_as_if_rebuilt(start.study, start.masonry, weighed)
  start.masonry.arch_under(weighed.loads)
}

// It's the arch that arch_with gives, and so the one that building the study afresh would.
spec fn is_arch_with(start: Analysis, index: Int, weight: LoadSize, loaded: Arch) -> Bool {
  loaded == arch_with(start, index, weight)
    and if build(start.study.with_weight(index, weight)) returns built { built?.arch == loaded }
}
