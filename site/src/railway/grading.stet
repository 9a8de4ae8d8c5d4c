// Chooses the height of the rails over a strip of ground, in meters.

// The rails would like to be a little above the ground, which drains well and gives a view.
const bank_height = 3.5
const lowest_wanted = 11.0

// Heights that run from `from` to `to`, follow the ground loosely, and change by at most `rise`
// from one to the next. The first and the last `flat` of them are level, for the platforms.
pub fn grade(ground: [F64], from: F64, to: F64, rise: F64, flat: Int) -> List<F64> {
  wanted = ground.map(height => max(height + bank_height, lowest_wanted))
  var rails = balanced(smoothed(wanted, flat), rise)
  for i in 0..rails.size {
    to_go = F64(max(0, rails.size - 1 - i - flat)) * rise
    gone = F64(max(0, i - flat)) * rise
    rails[i] = rails[i].clamp(to - to_go, to + to_go).clamp(from - gone, from + gone)
  }

  smoothed(rails, flat / 2)
}

// Halfway between a line that only ever digs and one that only ever builds up.
fn balanced(wanted: [F64], rise: F64) -> List<F64> {
  dug = cut_down(wanted, rise)
  built = cut_down(wanted.map(height => -height), rise)
  List.filled_by(wanted.size, i => (dug[i] - built[i]) / 2.0)
}

// Lowers each height just enough that no step is more than `rise`.
fn cut_down(heights: [F64], rise: F64) -> List<F64> {
  var lowered: List<F64> = heights
  for i in 1..lowered.size { lowered[i] = min(lowered[i], lowered[i - 1] + rise) }
  for i in reverse 1..lowered.size { lowered[i - 1] = min(lowered[i - 1], lowered[i] + rise) }
  lowered
}

fn smoothed(heights: [F64], radius: Int) -> List<F64> {
  List.filled_by(heights.size, i => {
    var total = 0.0
    for near in i - radius..=i + radius { total += heights[near.clamp(0, heights.size - 1)] }
    total / F64(2 * radius + 1)
  })
}

test "on a plain, the rails run on a low bank" {
  expect grade(List.filled(100, 40.0), 40.0, 40.0, 0.5, 8)[50] == 43.5
}

test "the rails go through a sharp hill and over a narrow valley" {
  ground =
    List.filled_by(200, i => if 60 <= i < 70 { 80.0 } else if 130 <= i < 140 { 0.0 } else { 40.0 })
  rails = grade(ground, 40.0, 45.0, 0.5, 8)
  expect rails[0] == 40.0 and rails[4] == 40.0 and rails[195] == 45.0
  expect rails[65] < 60.0 and rails[135] > 30.0
  for i in 1..200 { expect (rails[i] - rails[i - 1]).abs() <= 0.500001 }
}
