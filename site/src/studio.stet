// The score that's open.
import ./examples { Example }
import ./weave { weave }

pub var score = Example.daybreak.score()
pub live threads = weave(@score)
