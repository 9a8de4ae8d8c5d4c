// The units that the page gives its figures in. Nothing that's surveyed or noted depends on them.
import json { Json }

pub table Units | label: Str {
  miles         | "Miles"
  kilometers    | "Kilometers"
}

Units is Json
