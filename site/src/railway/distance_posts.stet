// The posts that give the distance along the line. A milepost stands at every eightieth peg. If she
// has chosen kilometers, there's a post at every kilometer instead, which is usually between two
// pegs.
import ../numbers { floor }
import ../units { Units }
import ./line { chain_millimeters, chains_per_mile }

// No other file can make a post, or move one. `millimeters` is from the start of the line.
pub type DistancePost {
  pub readonly number: Int,
  pub readonly units: Units,
  pub readonly millimeters: Int,
}
  claim @millimeters == @number * true_length(@units)

// A mile is 80 chains of 20,117 millimeters.
spec fn true_length(units: Units) -> Int {
  if units == :miles { 1_609_360 } else { 1_000_000 }
}

table spacing(units: Units) -> Int {
  :miles      => chains_per_mile * chain_millimeters
  :kilometers => 1_000_000
}

pub fn DistancePost.chain(self) -> F64 { F64(@millimeters) / F64(chain_millimeters) }

// The posts from one chain up to, but not including, another.
pub fn posts_between(from: Size, to: Size, units: Units) -> List<DistancePost> {
  spec length = true_length(units)

  // They count up by one, and each stands at the distance that it shows.
  claim every i in 1..result.size { result[i].number == result[i - 1].number + 1 }
  claim every post in result {
    from * 20_117 <= post.millimeters < to * 20_117
      and post.units == units
      and post.millimeters == post.number * length
  }

  // None is left out at either end, so two stretches that meet have no gap between them.
  claim result.size == max(0, (to * 20_117).ceil_div(length) - (from * 20_117).ceil_div(length))
  claim if result.size > 0 {
    result[0].millimeters - length < from * 20_117
      and result[result.size - 1].millimeters + length >= to * 20_117
  }

  step = spacing(units)
  first = (from * chain_millimeters).ceil_div(step)
  count = max(0, (to * chain_millimeters).ceil_div(step) - first)
  List.filled_by(count, i => DistancePost {
    number: first + i,
    units,
    millimeters: (first + i) * step,
  })
}

// The number on the last post that a train at this chain has reached.
pub fn last_post_number(chain: F64, units: Units) -> Int {
  floor(chain * F64(chain_millimeters)) / spacing(units)
}

// How far along the line a peg is, in tenths of a mile or of a kilometer.
pub fn tenths_at(chain: Size, units: Units) -> Int {
  // It's rounded down, so it never gives a place that the train hadn't reached.
  claim result * true_length(units) <= 10 * chain * 20_117 < (result + 1) * true_length(units)

  10 * chain * chain_millimeters / spacing(units)
}

expect posts_between(0, 161, :miles).map(post => post.chain()) == [0.0, 80.0, 160.0]
expect posts_between(0, 161, :miles).map(post => post.number) == [0, 1, 2]
expect posts_between(81, 160, :miles).is_empty()
expect posts_between(160, 80, :miles).is_empty()

test "however a journey is cut up, each milepost is passed once" (stretches: List<u8>) {
  var chain = 0, miles = List<Int>(), kilometers = List<Int>()
  for stretch in stretches {
    miles += posts_between(chain, chain + stretch, :miles).map(post => post.number)
    kilometers += posts_between(chain, chain + stretch, :kilometers).map(post => post.number)
    chain += stretch
  }

  expect miles == List.filled_by((chain + 79) / 80, i => i)
  expect kilometers == List.filled_by((chain * 20_117 + 999_999) / 1_000_000, i => i)
}

test "the last post changes just as the train passes one" (from: u32, units: Units) {
  for post in posts_between(Int(from) + 1, Int(from) + 81, units) {
    expect last_post_number(post.chain() - 0.001, units) == post.number - 1
    expect last_post_number(post.chain() + 0.001, units) == post.number
  }
}

expect last_post_number(400.0, :miles) == 5 and last_post_number(397.7, :kilometers) == 8
