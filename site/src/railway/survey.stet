// Surveys the line from one station to the next, as a surveyor would. It walks many trial routes,
// works out what each would cost in earthworks, bridges and tunnels, and builds the cheapest,
// with a detour if a building is in its way.
import ../land/country { Country }
import ../land/dice { Dice }
import ../land/landmarks { town }
import ../numbers { Point, map_distance, mix, point, round }
import ./detours { clear_headings }
import ./grading { grade }
import ./line { Heading, Line, Peg, greatest_rise, lowest_rail, stride, widest_heading }

// The sharpest curve turns by this many half degrees in a chain, which is a radius of 384 meters.
pub const sharpest_turn = 6
const fresh_trials = 20
const refinements = 24

// A trial only takes levels at every third peg.
const trial_spacing = 3

// This many chains are level on each side of a station.
const level_chains = 9

// A trial route leaves the straight way by two bends. `path` has each of its pegs but the first.
pub data Trial { bends: List<Point>, headings: List<Heading>, path: List<Point>, cost: Int }

pub fn meters(millimeters: Int) -> F64 { F64(millimeters) / 1000.0 }
fn millimeters(length: F64) -> Int { round(length * 1000.0) }

// Where a town would like its station, which is a short walk from its church.
pub fn station_site(country: Country, town_number: Int) -> Point {
  church = town(country, town_number).foot(country)
  sides = [country.ground(church.x, church.y - 130.0), country.ground(church.x, church.y + 130.0)]
  sides.min_by(side => round((side.z - church.z).abs())) else panic("there are two sides")
}

// The line begins at the station of town 0.
pub fn first_peg(country: Country) -> Peg {
  site = station_site(country, 0)
  (x, y, ground) = (millimeters(site.x), millimeters(site.y), millimeters(site.z))
  Peg { chain: 0, x, y, heading: 0, ground, rail: max(ground, lowest_rail) }
}

spec fn keeps_pegs(before: Line, after: Line) -> Bool {
  before.pegs.size <= after.pegs.size and after.pegs[..before.pegs.size] == before.pegs
}

// Extends the line to a town's station, and returns the trial routes that it turned down.
pub fn extend(edit line: Line, country: Country, town_number: Int) -> List<Trial> {
  claim keeps_pegs(old line, line)

  start = line.last()
  goal = station_site(country, town_number)
  dice = country.dice_for(:trials).fork(town_number)
  var trials = List.filled_by(fresh_trials, i => {
    // The first trial is as straight as can be, and later ones stray further.
    stray = 1900.0 * F64(i) / F64(fresh_trials)
    walk(country, start, shaken(direct_bends(start, goal), dice.fork(i), stray), goal)
  })

  trials.sort_by(trial => trial.cost)

  var best = trials.remove(0)
  for i in 0..refinements {
    trial = walk(country, start, shaken(best.bends, dice.fork(fresh_trials + i), 350.0), goal)
    if trial.cost < best.cost { best = trial }
  }

  // If there's ever no way round a building, it's better to go through than to end the line.
  headings = clear_headings(country, start, best.headings) else best.headings
  build(edit line, country, headings, goal)
  trials
}

fn build(edit line: Line, country: Country, headings: [Heading], goal: Point) {
  claim keeps_pegs(old line, line)

  ground = path_of(line.last(), headings).map(place => country.height(place.x, place.y))
  rails = grade(ground, meters(line.last().rail), goal.z + 0.8, meters(greatest_rise), level_chains)
  for i, heading in headings {
    line.lay(heading, millimeters(ground[i]), millimeters(rails[i]))
  }
}

// Where these headings would put each peg after `start`.
pub fn path_of(start: Peg, headings: [Heading]) -> List<Point> {
  var x = start.x, y = start.y, path = List<Point>()
  for heading in headings {
    x += stride(heading).east
    y += stride(heading).north
    path.push(point(meters(x), meters(y), 0.0))
  }

  path
}

fn direct_bends(start: Peg, goal: Point) -> List<Point> {
  [0.33, 0.64].map(share => {
    point(mix(meters(start.x), goal.x, share), mix(meters(start.y), goal.y, share), 0.0)
  })
}

fn shaken(bends: [Point], dice: Dice, stray: F64) -> List<Point> {
  List.filled_by(bends.size, i => {
    bends[i]
      + point(dice.between(2 * i, -0.5, 0.5), dice.between(2 * i + 1, -1.0, 1.0), 0.0) * stray
  })
}

// Steers for each bend in turn, and then lines up with the platform.
fn walk(country: Country, start: Peg, bends: [Point], goal: Point) -> Trial {
  var aims: List<Point> = bends
  aims.push(goal - point(650.0, 0.0, 0.0))
  var x = start.x, y = start.y, heading = start.heading
  var here = point(meters(x), meters(y), 0.0)
  var headings = List<Heading>(), path = List<Point>()
  while here.x < goal.x - 10.0 {
    aims.retain(aim => aim.x > here.x and map_distance(aim, here) > 380.0)
    aim = aims.first() else point(here.x + 180.0, goal.y, 0.0)
    is_at_platform = path.size < 4 or here.x > goal.x - 90.0
    if not is_at_platform { heading = turned_toward(heading, aim - here) }
    x += stride(heading).east
    y += stride(heading).north
    here = point(meters(x), meters(y), 0.0)
    headings.push(heading)
    path.push(here)
  }

  cost = estimate(country, path, meters(start.rail), goal)
  Trial { bends, headings, path, cost }
}

fn turned_toward(heading: Heading, way: Point) -> Heading {
  wanted = round(way.y.atan2(way.x).to_degrees() * 2.0).clamp(-widest_heading, widest_heading)

  // Turning by a share of what's wanted eases the line out of each curve.
  heading + ((wanted - heading) / 3).clamp(-sharpest_turn, sharpest_turn)
}

fn estimate(country: Country, path: [Point], rail: F64, goal: Point) -> Int {
  ground = List.filled_by(path.size / trial_spacing, i => {
    country.height(path[i * trial_spacing].x, path[i * trial_spacing].y)
  })

  rails =
    grade(ground, rail, goal.z, meters(greatest_rise * trial_spacing), level_chains / trial_spacing)

  // A route that misses its town is no use, however cheap it is.
  var cost = 40.0 * max(0.0, map_distance(path[path.size - 1], goal) - 25.0)
  for i, height in ground { cost += price(height, rails[i]) }
  round(cost)
}

// What a length of line costs, where plain track costs 10.
fn price(ground: F64, rail: F64) -> F64 {
  depth = ground - rail
  if depth > 14.0 { return 27.0 }
  if depth > 0.0 { return 10.0 + 1.2 * depth }
  if ground < 0.0 { 24.0 - 0.5 * depth } else { 10.0 - 0.7 * depth }
}
