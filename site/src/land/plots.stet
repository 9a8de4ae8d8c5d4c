// The country is ruled into square plots, each of which has room for one landmark. This file finds
// the spots in a plot where something might be built.
import json { Json }
import ../numbers { round }
import ./country { Country }

pub const plot_meters = 2000

pub data Plot { column: Int, row: Int }
Plot is Json

// A building keeps this far from its plot's edges, so that neighbors never touch. A peak is
// wherever the land puts it.
const margin = 300
type Offset = Int where 0 <= it < plot_meters

// A spot in a plot, in meters from its southwest corner.
pub data Site { east: Offset, north: Offset }

pub fn Site.has_room(self) -> Bool {
  margin <= min(@east, @north) and max(@east, @north) <= plot_meters - margin
}

pub fn Plot.x_of(self, site: Site) -> Int { @column * plot_meters + site.east }
pub fn Plot.y_of(self, site: Site) -> Int { @row * plot_meters + site.north }

pub fn Plot.height_at(self, country: Country, site: Site) -> F64 {
  country.height(F64(@x_of(site)), F64(@y_of(site)))
}

// Twenty-five sites that are spread over the plot.
pub fn Plot.sites(self, country: Country) -> List<Site> {
  dice = country.dice_for(:landmarks).at(@column, @row).fork(0)
  List.filled_by(25, i => Site {
    east: margin + i % 5 * 300 + dice.below(2 * i, 200),
    north: margin + i / 5 * 300 + dice.below(2 * i + 1, 200),
  })
}

pub fn Plot.highest_site(self, country: Country) -> Site {
  @sites(country).max_by(site => round(@height_at(country, site))) else panic("a plot has sites")
}

// Walks uphill from the highest site. Returns none if the top of that hill is outside the plot.
pub fn Plot.summit(self, country: Country) -> Site? {
  var here = @highest_site(country)
  loop {
    start = here
    for (east, north) in [
      (40, 0), (-40, 0), (0, 40), (0, -40), (30, 30), (-30, 30), (30, -30), (-30, -30),
    ] {
      next = Site {
        east: try Offset.of(start.east + east),
        north: try Offset.of(start.north + north),
      }

      if @height_at(country, next) > @height_at(country, here) { here = next }
    }

    if here == start { return here }
  }
}

// Far mountains are drawn through heights that are taken this many meters apart.
const peak_grid = 512

// A mountain's top. It's on that grid, so that it's at the tip of the mountain as that's drawn.
pub fn Plot.peak(self, country: Country) -> Site? {
  for east in (-@column * plot_meters).floor_mod(peak_grid)..plot_meters by peak_grid {
    for north in (-@row * plot_meters).floor_mod(peak_grid)..plot_meters by peak_grid {
      site = Site { east, north }
      if is_peak(country, F64(@x_of(site)), F64(@y_of(site))) { return site }
    }
  }

  none
}

fn is_peak(country: Country, x: F64, y: F64) -> Bool {
  height = country.height(x, y)
  steps = [-1.0, -0.5, 0.0, 0.5, 1.0].map(step => step * F64(peak_grid))
  height > 450.0
    and steps.all(east => steps.all(north => country.height(x + east, y + north) <= height))
}

// How badly a site suits a town, which wants ground that's flat, dry and not far above the water.
pub fn Plot.hardship(self, country: Country, site: Site) -> Int {
  height = @height_at(country, site)
  var hardship = (height - 28.0).abs() * 0.6
  for (east, north) in [(-220, -130), (220, -130), (-220, 130), (220, 130), (0, 130), (0, -130)] {
    nearby = country.height(F64(@x_of(site) + east), F64(@y_of(site) + north))
    hardship += (nearby - height).abs() + 20.0 * max(0.0, 10.0 - min(nearby, height))
  }

  round(hardship)
}

pub fn Plot.town_site(self, country: Country) -> Site {
  @sites(country).min_by(site => @hardship(country, site)) else panic("a plot has sites")
}

// A dry site with open water on at least two sides.
pub fn Plot.headland(self, country: Country) -> Site? {
  @sites(country).first_where(site => {
    1.0 < @height_at(country, site) < 12.0 and @wet_sides(country, site) >= 2
  })
}

fn Plot.wet_sides(self, country: Country, site: Site) -> Int {
  [(170, 0), (-170, 0), (0, 170), (0, -170)].count(((east, north)) => {
    country.height(F64(@x_of(site) + east), F64(@y_of(site) + north)) < -3.0
  })
}
