// The map at the front of the diary: the land, the routes that were tried, and the one that was
// built.
import browser
import ../charts/sheet { Sheet, sheet_height, sheet_width }
import ../land/country { Country }
import ../land/landmarks { landmark_in }
import ../numbers { point }
import ../scene/camera { pixel }
import ./follower
import ./head
import ./notebook
import ./painter
import ./ride

// Each pixel of the relief covers this many of the sheet's, each way.
const coarseness = 2

pub view SurveyMap() {
  <figure>
    <MapSheet key={(ride.journey.number, ride.journey.train.town)}/>
    <figcaption>
      <span class="key bridge">"bridge"</span>
      <span class="key cutting">"cutting"</span>
      <span class="key tunnel">"tunnel"</span>
      <span class="key trial">"routes turned down"</span>
    </figcaption>
  </figure>
}

view MapSheet() {
  var paper = Sheet(ride.journey.route, ride.journey.train.town)
  var trials = @paper.trials(ride.journey.route, ride.journey.train.town)
  var built = @paper.line(ride.journey.route)
  var stations = ride.journey.route.stops.map(
    stop => (stop.name, @paper.plot(ride.journey.route.place_at(F64(stop.chain))))
  )

  <div class="sheet">
    <canvas
      width={sheet_width / coarseness}
      height={sheet_height / coarseness}
      aria-hidden="true"
      on.mount={await shade_relief(element, @paper, ride.journey.route.country)}
    ></canvas>
    <svg viewBox="0 0 {sheet_width} {sheet_height}" role="img" aria-label="A map of the line">
      for i, points in @trials key i { <polyline class="trial" points={points}/> }
      for stretch in @built {
        <polyline class="work {stretch.work.name}" points={stretch.points}/>
      }
      <Passenger paper={@paper}/>
      for (name, at) in @stations key name {
        <g class="station" transform="translate({at.x} {at.y})">
          <circle r="3.5"/><text y="16">{name}</text>
        </g>
      }
      <Pins paper={@paper}/>
    </svg>
  </div>
}

// The train, with a wedge for the way that she's looking.
view Passenger(paper: Sheet) {
  live way = ride.journey.route.direction_at(ride.journey.train.chain)
  live forward = head.gaze.outdoors(pixel(1.0, 1.0), ride.journey.place(), @way).forward
  live at = paper.plot(ride.journey.place())

  <g
    class="passenger"
    transform="translate({@at.x} {@at.y}) rotate({-@forward.y.atan2(@forward.x).to_degrees()})"
  >
    <path d="M0 0L51 -32A60 60 0 0 1 51 32Z"/>
    <circle r="4"/>
  </g>
}

// Each pin has the number of its entry in the diary. The followed one goes on top of the rest.
view Pins(paper: Sheet) {
  live land = ride.journey.route.country
  live noted = notebook.current.newest_first().map(entry => landmark_in(@land, entry.plot))

  for is_followed in [false, true] {
    for i, found in @noted key i {
      landmark = found else continue
      if (landmark.plot == follower.followed?.plot) != is_followed { continue }
      at = paper.plot(point(F64(landmark.x), F64(landmark.y), 0.0))
      <g class="pin" class.followed={is_followed} transform="translate({at.x} {at.y})">
        <circle r={if is_followed { 10 } else { 7 }}/><text y="3.3">"{@noted.size - i}"</text>
      </g>
    }
  }
}

// The rows are spread over several frames, so that the view from the window doesn't stutter.
fn shade_relief(canvas: HTMLCanvasElement, paper: Sheet, land: Country) {
  pen = canvas.get_context("2d") else return
  for y in 0..sheet_height / coarseness {
    for x in 0..sheet_width / coarseness {
      pen.fill_style =
        painter.css(paper.relief_at(land, pixel(F64(x) + 0.5, F64(y) + 0.5) * F64(coarseness)))
      pen.fill_rect(x, y, 1, 1)
    }

    if y % 15 == 14 { _ = await Window.next_frame() }
  }
}
