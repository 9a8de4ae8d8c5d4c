import test_tabs { BrowserTab, TestColor }
import ../gaze { Gaze }
import ../helpers { at_chain }
import ../journey { Journey }
import ../numbers { Point }
import ../scene/camera { pixel }
import ../scene/lineside { frame_at }
import ./tabs { canvas, open_at }

with test_tabs

// The canvas's colors in front of some places that are seen from the left window.
fn colors_at(tab: BrowserTab, journey: Journey, places: [Point]) -> List<TestColor> {
  (box, way) = (tab.bounding_box(canvas), journey.route.direction_at(journey.train.chain))
  camera = Gaze { side: :left }.outdoors(pixel(box.width, box.height), journey.place(), way)
  places
    .filter_map(place => camera.project(place))
    .map(spot => tab.color_at(canvas, spot.x, spot.y))
}

test "a milepost reaches the canvas as a dark number on a yellow plate" {
  journey = at_chain(22, 480.1)
  tab = open_at(journey, :left, is_paused: true)
  plate = frame_at(journey.route, 480.0).moved(0.0, 7.5, 2.44)
  row = colors_at(tab, journey, List.filled_by(21, i => plate.at(0.03 * F64(i - 10), 0.0, 0.0)))
  expect [row[0], row[20]].all(color => color.r > 200 and color.g > 180 and color.b < 100)
  expect row.any(color => color.r < 60)
}

test "a telegraph wire reaches the canvas as a thin dark line against the sky" {
  journey = at_chain(22, 481.5)
  tab = open_at(journey, :left, is_paused: true)
  sag = frame_at(journey.route, 481.5).moved(0.0, 8.5, 4.4)
  column = colors_at(tab, journey, List.filled_by(21, i => sag.at(0.0, 0.0, 0.007 * F64(i - 10))))
  expect column.any(color => color.b + 40 < min(column[0].b, column[20].b))
}
