// The design that's open.
import ../rules/sampler { sampler }

pub var design = sampler()
