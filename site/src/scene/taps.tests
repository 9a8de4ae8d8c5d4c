import ../gaze { Gaze, Side }
import ../helpers { at_chain, ridden_until }
import ../journey { Journey }
import ../land/country { Country }
import ../land/landmarks { town }
import ./camera { pixel }
import ./inspection { Portrait, grid, middle_of, portraits, screen }
import ./scenery { Scenery }

// Both windows at a line's next few stations, where a church is close, and on the way to each.
fn look_round(number: Int, inspect: fn(Picture, [Portrait])) {
  var journey = Journey(number), scenery = Scenery()
  for step in 0..8 {
    journey.advance(60.0)
    if step % 2 == 0 {
      journey = ridden_until(journey, it => it.train.is_at_station())
    }

    for side in Side.all {
      gaze = Gaze { side, turn: F64(step % 3 - 1) * 0.35, zoom: F64(1 + step / 6) }
      picture = scenery.compose(journey, gaze, screen, :miles)
      inspect(picture, portraits(journey, scenery.terrain, picture.camera))
    }
  }
}

test "a tap on any part of a building that shows notes it, whatever is behind it or beside it" {
  set_time_limit(120s)
  var taps = 0, overlaps = 0
  look_round(each(4, 22), (picture, buildings) => {
    spots = grid(picture.camera, 20)
    for building in buildings {
      middles = building.faces.map(middle_of)
      for spot in spots.filter(it => building.is_at(it)) + middles {
        if not building.shows_at(picture, spot) { continue }
        expect Tap.on_canvas(spot).meant_for(picture)?.landmark == building.landmark
        taps += 1
        if buildings.count(it => it.is_at(spot)) > 1 { overlaps += 1 }
      }
    }
  })

  expect taps > 500 and overlaps > 0
}

test "a tap that's well clear of every landmark notes nothing" {
  set_time_limit(120s)
  var taps = 0
  look_round(each(4, 22), (picture, buildings) => {
    for spot in grid(picture.camera, 90) {
      is_near =
        picture.sights.any(it => (it.figure.top.mix(it.figure.foot, 0.6) - spot).length() < 100.0)
      if is_near or buildings.any(it => it.is_at(spot)) { continue }
      expect Tap.on_canvas(spot).meant_for(picture) is none
      taps += 1
    }
  })

  expect taps > 1000
}

test "a tap on the compartment's wall doesn't note the church that's behind it" {
  (journey, spot) = (at_chain(4, 432.7), pixel(500.0, 20.0))
  var scenery = Scenery()
  picture = scenery.compose(journey, Gaze { side: :left }, screen, :miles)
  expect portraits(journey, scenery.terrain, picture.camera).any(it => it.is_at(spot))
  expect Tap.on_canvas(spot).meant_for(picture) is none
}

test "a tap between two landmarks goes to the nearer" {
  figures = [100, 130].map(x => Figure {
    landmark: town(Country(1), x),
    foot: pixel(F64(x), 310.0),
    top: pixel(F64(x), 300.0),
    distance: 4000.0,
  })

  sights = figures.map(figure => Sight { figure, ring: figure.top - pixel(0.0, 20.0) })
  taps = [110.0, 120.0, 200.0].map(x => near_miss(sights, pixel(x, 305.0)))
  expect taps == [some(figures[0]), some(figures[1]), none]
}
