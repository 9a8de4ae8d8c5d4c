const start = Peg { chain: 0, x: 0, y: 0, heading: 0, ground: 20_000, rail: 20_000 }

fn work_over(ground: Int) -> Work { Peg { ..start, ground }.work() }

expect work_over(20_500) == :level and work_over(25_000) == :cutting
expect work_over(34_000) == :cutting and work_over(34_001) == :tunnel
expect work_over(9000) == :embankment and work_over(8999) == :bridge
expect Peg { ..start, ground: -1, rail: 7000 }.work() == :bridge

expect stride(0) == Stride { east: 20_117, north: 0 }
expect stride(-90) == Stride { east: 14_225, north: -14_225 }

test "pegs are 22 yards apart on every heading, to within a millimeter" {
  step = stride(each(-widest_heading..=widest_heading))
  expect 20_116 * 20_116 <= step.east * step.east + step.north * step.north <= 20_118 * 20_118
}

test "a line that's asked to climb a cliff keeps its slope, and tunnels" {
  var line = Line(start)
  line.lay(0, 90_000, 90_000)
  expect line.last().rail == 20_500 and line.last().work() == :tunnel
}

test "a line that's asked to dive into a lake levels off on a bridge" {
  var line = Line(start)
  for _ in 0..40 { line.lay(10, -5000, -5000) }
  expect line.peg(1).rail == 19_500 and line.last().rail == 7000 and line.last().work() == :bridge
}

test "pegs keep their numbers when the line behind is forgotten" {
  var line = Line(start)
  for _ in 0..10 { line.lay(0, 20_000, 20_000) }
  line.forget_before(7)
  expect line.pegs.map(peg => peg.chain) == [7, 8, 9, 10] and line.peg(9).x == 9 * 20_117
}
