// The state of the page: the study that's on the bench.
import ./study/analysis { Analysis, analyse }
import ./study/presets

pub var current: Analysis = analyse(presets.opening) else panic("the opening arch can't be built")
