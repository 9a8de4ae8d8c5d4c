// Place names. They're dealt out in a shuffled order and not drawn at random, so that two places
// have to be over a hundred miles apart to share one.
import ./country { Country }
import ./plots { Plot }

const beginnings: List<Text> = """
  Alder Amber Apple Arden Ash Barley Beck Birch Black Bram Briar Brock Calder Chal Clover Cold
  Cran Crow Dun Eller Elm Ember Fair Fallow Fern Fox Glen Gold Hart Haver Hazel Heron Holly Honey
  Ivy Kel Kings Lang Lark Linden Mallow Marl Mill Nettle Oak Otter Pen Quarren Raven Red Rook Rose
  Rush Saffron Sedge Silver Sorrel Tarn Thistle Thorn Wether Whit Willow Winter Wren Wych Yarrow
  """.words()
  .list()
  .map(word => word.utf8_lossy())

const endings: List<Text> = """
  bourne bury by combe cote croft dale den field garth grove hampton holme hurst leigh mead
  minster shaw stead stoke thorpe wick worth
  """.words()
  .list()
  .map(word => word.utf8_lossy())

// Only this many rows of plots are ever near enough to the line to be seen.
const rows_in_sight = 18

pub fn place_name(country: Country, plot: Plot) -> Text {
  // The lists' sizes are different primes, so every pair comes up before any comes up again.
  turn = plot.column * rows_in_sight + plot.row + country.dice_for(:names).below(0, 10_000)
  beginnings[(turn * 29).floor_mod(beginnings.size)] + endings[(turn * 7).floor_mod(endings.size)]
}

test "no name is used twice in 170 kilometers" (number: u8) {
  var names = Set<Text>()
  for column in -5..80 {
    for row in -9..9 {
      names.add(place_name(Country(Int(number) + 1), Plot { column, row }))
    }
  }

  expect names.size == 85 * 18
}
