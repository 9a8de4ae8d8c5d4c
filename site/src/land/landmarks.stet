// What stands in each plot. A landmark depends on the country and the plot alone. Nothing here is
// told where the train is, so a landmark can't change with the angle that it's seen from.
import ../numbers { Point }
import ./country { Country }
import ./names { place_name }
import ./plots { Plot, Site, plot_meters }

pub table Kind | label: Str {
  town         | "Town church"
  village      | "Village church"
  castle       | "Castle"
  windmill     | "Windmill"
  stones       | "Stone circle"
  lighthouse   | "Lighthouse"
  peak         | "Peak"
}

// How many meters a landmark reaches from its position: west, east, and to the north and south.
pub table ground_plan(kind: Kind) -> (F64, F64, F64) {
  :town or :village => (4.7, 36.4, 6.0)
  :castle           => (26.0, 26.0, 26.0)
  :windmill         => (14.0, 14.0, 6.0)
  :stones           => (19.0, 19.0, 19.0)
  :lighthouse       => (5.0, 5.0, 5.0)
  :peak             => (0.0, 0.0, 0.0)
}

// `x` and `y` are in meters. No other file can make a landmark, rename one or move one.
pub type Landmark {
  pub readonly plot: Plot,
  pub readonly kind: Kind,
  pub readonly name: Text,
  pub readonly x: Int,
  pub readonly y: Int,
}
  // A landmark stands inside its own plot, so no position ever has two names.
  claim 0 <= @x - @plot.column * plot_meters < plot_meters
  claim 0 <= @y - @plot.row * plot_meters < plot_meters

pub proof fn one_plot_to_a_position(a: Landmark, b: Landmark) {
  claim if a.x == b.x and a.y == b.y { a.plot == b.plot }
}

pub fn Landmark.foot(self, country: Country) -> Point { country.ground(F64(@x), F64(@y)) }

pub fn landmark_in(country: Country, plot: Plot) -> Landmark? {
  claim if result is some(landmark) { landmark.plot == plot }

  (kind, site) = try choose(country, plot)
  Landmark {
    plot,
    kind,
    name: name_of(country, plot, kind),
    x: plot.x_of(site),
    y: plot.y_of(site),
  }
}

// Every second column of plots has a town, and the towns are numbered from west to east.
pub fn town(country: Country, number: Int) -> Landmark {
  landmark_in(country, town_plot(country, number)) else panic("a town's plot always has a town")
}

// Towns take turns on the two sides of the vale, each on the best ground that its side has. That's
// why a town can be seen from the side window long before the line swings round to it.
fn town_plot(country: Country, number: Int) -> Plot {
  rows = if number.floor_mod(2) == 0 { [-1, -2] } else { [0, 1] }
  choices = rows.map(row => Plot { column: 2 * number, row })
  choices.min_by(plot => plot.hardship(country, plot.town_site(country)))
    else panic("there are two")
}

fn choose(country: Country, plot: Plot) -> (Kind, Site)? {
  may_be_town = plot.column.floor_mod(2) == 0 and -2 <= plot.row <= 1
  if may_be_town and plot == town_plot(country, plot.column / 2) {
    return (:town, plot.town_site(country))
  }

  luck = country.dice_for(:landmarks).at(plot.column, plot.row).throw(0)
  if luck > 0.7 and plot.headland(country) is some(site) { return (:lighthouse, site) }
  if plot.peak(country) is some(site) { return (:peak, site) }
  if plot.summit(country) is some(site) and site.has_room() {
    height = plot.height_at(country, site)
    if height > 450.0 { return none }
    if height > 75.0 and luck < 0.7 {
      return (if luck < 0.42 { :castle } else { :stones }, site)
    }

    if height > 15.0 and luck < 0.6 { return (:windmill, site) }
  }

  site = plot.town_site(country)
  if luck < 0.75 and plot.hardship(country, site) < 45 { (:village, site) } else { none }
}

const saints: List<Text> = [
  "Agnes", "Aidan", "Anne", "Bede", "Bride", "Chad", "Edith", "Giles", "Hilda", "Mary", "Oswald",
]

const heights: List<Text> = ["Fell", "Pike", "Crag", "Horn", "Beacon"]

fn name_of(country: Country, plot: Plot, kind: Kind) -> Text {
  place = place_name(country, plot)
  dice = country.dice_for(:names).at(plot.column, plot.row)
  match kind {
    :town | :village => "St {saints[dice.below(0, saints.size)]}’s, {place}"
    :castle => "{place} Castle"
    :windmill => "{place} Mill"
    :stones => "{place} Stones"
    :lighthouse => "{place} Light"
    :peak => "{place} {heights[dice.below(0, heights.size)]}"
  }
}
