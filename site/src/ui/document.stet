// The courtyard that's being planned, and the plan that follows from it.
import ../planning/plan { Plan }
import ../planning/sample

pub var yard = sample.ministry()
pub live plan = Plan.of(@yard)
