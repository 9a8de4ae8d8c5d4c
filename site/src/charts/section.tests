import ../journey { Journey }

fn fits(y: F64, middle: F64, above: F64, below: F64) -> Bool {
  middle - 28.0 <= y - above and y + below <= middle + 28.0
}

test "on any line, the rails and the train fit the strip" (number: u8) {
  route = Journey(Int(number) + 1).route
  for chain in route.line.first().chain..route.line.last().chain by 60 {
    middle = Section(route, chain, :miles).middle
    expect fits(on_rails(route.line.peg(chain), chain).y, middle, 7.5, 0.0)
    shown = route.line.pegs.filter(peg => -22 <= peg.chain - chain <= 122)
    expect shown.all(peg => fits(on_rails(peg, chain).y, middle, 4.5, 4.5))
  }
}

test "wherever a station and a milepost are on the steepest line, their words fit and are apart" {
  slope = each(-0.075, 0.0, 0.075)
  for height in -216..=216 {
    for chains in -20..=20 {
      station = pixel(0.0, F64(height) / 10.0)
      post = station + pixel(1.0, slope) * (4.0 * F64(chains))
      if post.y.abs() > 21.6 { continue }
      tick = Tick(100, post, 0.0)
      halt = Halt("Saffronhampton", station, 0.0, [tick])
      (number, name) = (post.y + tick.words_y, station.y + halt.words_y)
      expect fits(number, 0.0, 12.0, 2.5) and fits(name, 0.0, 12.0, 2.5)
      expect post.x.abs() >= 52.0 or (number - name).abs() >= 12.0
    }
  }
}

test "a kilometer's tick is on the rails, between the pegs on either side of it" {
  route = Journey(22).route
  tick = Section(route, 399, :kilometers).ticks[0]

  // Eight kilometers is 397.674 chains.
  (before, after) = (route.line.peg(397).rail, route.line.peg(398).rail)
  height = (F64(before) + 0.674 * F64(after - before)) / 1000.0
  expect tick.number == 8 and (after - before).abs() > 100
  expect (tick.at - pixel(4.0 * (397.674 - 399.0), -0.6 * height)).length() < 0.005
}
