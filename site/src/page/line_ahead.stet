// The section of the line ahead, which shows why each bridge and tunnel is where it is.
import ../charts/section { Section }
import ./preferences
import ./ride

pub view LineAhead() {
  live chain = ride.journey.chain()

  <svg
    class="section"
    viewBox="-80 -28 560 56"
    preserveAspectRatio="xMinYMid slice"
    role="img"
    aria-label="The line ahead and the ground that it crosses, from the side"
  >
    <Drawing chain={@chain} key={(ride.journey.number, @chain, preferences.units)}/>
  </svg>
}

// This is made once for each chain, and slides along in between.
view Drawing(chain: Int) {
  var drawn = Section(ride.journey.route, chain, preferences.units)
  live train = section.plot(ride.journey.train.chain - F64(chain), ride.journey.place().z)

  <g transform="translate({-@train.x} {-@drawn.middle})">
    <rect class="water" x="-100" y="0" width="620" height="60"/>
    <polygon class="ground" points={@drawn.ground}/>
    for stretch in @drawn.stretches {
      <polyline class="work {stretch.work.name}" points={stretch.points}/>
    }
    for tick in @drawn.ticks {
      <g class="tick" transform="translate({tick.at.x} {tick.at.y})">
        <path d="M0 0v{if tick.words_y > 0.0 { 5 } else { -7 }}"/>
        <text y={tick.words_y}>"{tick.number}"</text>
      </g>
    }
    for halt in @drawn.halts {
      <g class="halt" transform="translate({halt.at.x} {halt.at.y})">
        <circle r="3.5"/><text y={halt.words_y}>{halt.name}</text>
      </g>
    }
  </g>
  <rect class="train" x="-8" y={@train.y - @drawn.middle - 7.5} width="16" height="6" rx="2"/>
}
