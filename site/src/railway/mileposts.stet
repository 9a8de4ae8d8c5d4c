// A milepost stands at every eightieth peg.
import ./line { chains_per_mile }

// No other file can make a post, or move one.
pub type Milepost { pub readonly mile: Int, pub readonly chain: Int }
  claim @chain == @mile * 80

// The mileposts from one chain up to, but not including, another.
pub fn mileposts_between(from: Size, to: Size) -> List<Milepost> {
  // They count up by one, and each stands at the distance that it shows.
  claim every i in 1..result.size { result[i].mile == result[i - 1].mile + 1 }
  claim every post in result { from <= post.chain < to and post.chain == post.mile * 80 }

  // None is left out at either end, so two stretches that meet have no gap between them.
  claim result.size == max(0, to.ceil_div(80) - from.ceil_div(80))
  claim if result.size > 0 {
    result[0].chain - 80 < from and result[result.size - 1].chain + 80 >= to
  }

  first = from.ceil_div(chains_per_mile)
  count = max(0, to.ceil_div(chains_per_mile) - first)
  List.filled_by(count, i => Milepost { mile: first + i, chain: (first + i) * chains_per_mile })
}

expect mileposts_between(0, 161).map(post => post.mile) == [0, 1, 2]
expect mileposts_between(81, 160).is_empty() and mileposts_between(160, 80).is_empty()

test "however a journey is cut up, each milepost is passed once" (stretches: List<u8>) {
  var chain = 0, miles = List<Int>()
  for stretch in stretches {
    miles += mileposts_between(chain, chain + stretch).map(post => post.mile)
    chain += stretch
  }

  expect miles == List.filled_by((chain + 79) / 80, i => i)
}
