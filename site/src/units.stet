// The units that the page gives its figures in. Nothing that's surveyed or noted depends on them.
import json { Json }

pub table Units | label: Str {
  miles         | "Miles"
  kilometers    | "Kilometers"
}

Units is Json

// The word that goes before a place on the line, as in "Km 8".
pub fn Units.heading(self) -> Str {
  if self == :miles { "Mile" } else { "Km" }
}
