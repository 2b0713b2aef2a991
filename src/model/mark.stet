// The days that planners say weren't ordinary.
import json { Json }
import time { Date }
import ./site { Slug }

pub type Reason = closure | festival
pub Reason is Json

pub type Note = Text where it.size <= 1_000

// A mark covers both modes, at one site or, without one, in the whole city.
pub data Mark is Json {
  reason: Reason,
  from: Date,
  through: Date,
  site: Slug? = none,
  note: Note = "",
} where from <= through, "through can't be before from"
