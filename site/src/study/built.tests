// What follows from a study, for tests whose shape is known to be sound.
import ../statics/arch { Arch }
import ./analysis { Analysis, analyse }
import ./masonry { Masonry, build }
import ./study { Study }

pub fn analysed(plan: Study) -> Analysis { analyse(plan) else panic("the shape is sound") }

pub fn masonry_of(plan: Study) -> Masonry { build(plan) else panic("the shape is sound") }

pub fn arch_of(plan: Study) -> Arch { masonry_of(plan).arch }
