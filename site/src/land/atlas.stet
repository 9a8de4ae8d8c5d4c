// The landmarks round the train. Finding one takes a search of its plot, so they're kept.
import ../numbers { Point, floor }
import ./country { Country }
import ./landmarks { Landmark, landmark_in }
import ./plots { Plot, plot_meters }

// The atlas covers this many plots in each direction.
const reach = 6

pub type Atlas { pub readonly country: Country, known: Map<Plot, Landmark?> }
  // Wherever the train has been, a plot has the one landmark that the land gives it.
  claim every plot, found in @known { found == landmark_in(@country, plot) }

pub fn Atlas.new(country: Country) -> Atlas { Atlas { country, known: Map() } }

pub fn Atlas.center_on(edit self, place: Point) {
  claim @country == old @country

  column = floor(place.x / F64(plot_meters))
  row = floor(place.y / F64(plot_meters))
  @known.retain((plot, _) => (plot.column - column).abs() <= reach)
  for east in -reach..=reach {
    for north in -reach..=reach { @look_up(Plot { column: column + east, row: row + north }) }
  }
}

fn Atlas.look_up(edit self, plot: Plot) {
  if not @known.has(plot) { @known[plot] = landmark_in(@country, plot) }
}

pub fn Atlas.landmarks(self) -> List<Landmark> {
  claim every landmark in result { landmark_in(@country, landmark.plot) == landmark }
  claim every _, found in @known {
    if found is some(landmark) { result.has(landmark) }
  }

  var landmarks = List<Landmark>()
  for _, found in @known {
    if found is some(landmark) { landmarks.push(landmark) }
  }

  landmarks
}

// Take any two moments of any journeys through one country. A plot has the same landmark at both,
// with the same name and the same position.
pub proof fn atlases_agree(here: Atlas, there: Atlas, plot: Plot) {
  require here.country == there.country and here.known.has(plot) and there.known.has(plot)
  claim here.known.get(plot) == there.known.get(plot)
}
