// The surveyed part of an endless line. It grows ahead of the train and is forgotten behind it.
import json { Json }
import ../land/country { Country }
import ../land/landmarks { Landmark, town }
import ../land/names { place_name }
import ../numbers { Point, floor, length, point, round }
import ./line { Line, Peg, Work, chain_millimeters }
import ./survey { meters }

pub const chain_meters = meters(chain_millimeters)

// These count from the stop that the train is making for.
const stops_behind = 2
const stops_ahead = 2

// `trials` are the routes to this stop that the survey turned down.
pub data Stop {
  key town: Int,
  chain: Size,
  name: Text,
  church: Landmark,
  trials: List<List<Point>>,
}

// A survey depends only on the peg that it starts from, so this is enough to make a route again.
pub data Origin { town: Size, peg: Peg }
Origin is Json

// Whether the peg is anywhere near where its town's station would be.
pub fn Origin.is_at_its_town(self, country: Country) -> Bool {
  church = town(country, @town).foot(country)
  (meters(@peg.x) - church.x).abs() < 100.0
    and (meters(@peg.y) - church.y).abs() < 1000.0
    and [@peg.ground, @peg.rail].all(height => (meters(height) - church.z).abs() < 300.0)
}

pub type Route {
  pub readonly country: Country,
  pub readonly line: Line,
  pub readonly stops: List<Stop>,
}

pub fn Route.new(country: Country, origin: Origin) -> Route {
  var route = Route { country, line: Line(origin.peg), stops: [] }
  route.add_stop(origin.town, [])
  route
}

pub fn start_of_line(country: Country) -> Origin {
  Origin { town: 0, peg: survey.first_peg(country) }
}

pub fn Route.origin(self) -> Origin { Origin { town: @stops[0].town, peg: @line.first() } }

// Surveys and forgets as much as suits a train that's making for this town.
pub fn Route.center_on(edit self, town_number: Int) {
  // Track that has been laid never moves, and nor does the land under it.
  claim @country == old @country
  claim every was in old @line.pegs {
    every now in @line.pegs { now.chain != was.chain or now == was }
  }

  for next in @stops[0].town + @stops.size..=town_number + stops_ahead {
    trials = survey.extend(edit @line, @country, next)
    @add_stop(next, trials.map(trial => trial.path))
  }

  @stops.retain(stop => stop.town >= town_number - stops_behind)
  @line.forget_before(@stops[0].chain)
}

fn Route.add_stop(edit self, number: Int, take trials: List<List<Point>>) {
  church = town(@country, number)
  name = place_name(@country, church.plot)
  @stops.push(Stop { town: number, chain: @line.last().chain, name, church, trials })
}

pub fn Route.stop(self, town_number: Int) -> read Stop { @stops[town_number - @stops[0].town] }

fn Route.nearest_peg(self, chain: Int) -> read Peg {
  @line.pegs[(chain - @line.pegs[0].chain).clamp(0, @line.pegs.size - 1)]
}

pub fn Route.work_at(self, chain: F64) -> Work { @nearest_peg(floor(chain)).work() }

pub fn rail_point(peg: Peg) -> Point { point(meters(peg.x), meters(peg.y), meters(peg.rail)) }

// The middle of the track, on a curve that rounds off the corner at each peg.
pub fn Route.place_at(self, chain: F64) -> Point {
  peg = round(chain)
  past = chain - F64(peg) + 0.5
  corner = rail_point(@nearest_peg(peg))
  way_in = rail_point(@nearest_peg(peg - 1)).mix(corner, 0.5 + past / 2.0)
  way_out = corner.mix(rail_point(@nearest_peg(peg + 1)), past / 2.0)
  way_in.mix(way_out, past)
}

// The level direction of travel, with a length of 1.
pub fn Route.direction_at(self, chain: F64) -> Point {
  way = @place_at(chain + 0.4) - @place_at(chain - 0.4)
  point(way.x, way.y, 0.0).normalize() else point(1.0, 0.0, 0.0)
}

pub data Approach { chain: F64, distance: F64 }

// Where the line comes nearest to a spot on the map, if that's within `reach` meters.
pub fn Route.approach(self, x: F64, y: F64, reach: F64) -> Approach? {
  pegs = @line.pegs
  var nearest: Approach? = none
  for i in max(1, pegs.partition_point(peg => meters(peg.x) < x - reach))..pegs.size {
    (east, north) = (x - meters(pegs[i - 1].x), y - meters(pegs[i - 1].y))
    if east < -reach { break }
    (step_east, step_north) = (meters(pegs[i].x - pegs[i - 1].x), meters(pegs[i].y - pegs[i - 1].y))
    share =
      ((east * step_east + north * step_north) / (chain_meters * chain_meters)).clamp(0.0, 1.0)
    distance = length(east - share * step_east, north - share * step_north)
    if distance < (nearest?.distance else reach) {
      nearest = Approach { chain: F64(pegs[i - 1].chain) + share, distance }
    }
  }

  nearest
}
