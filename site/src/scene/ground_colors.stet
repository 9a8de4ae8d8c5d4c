// The color of each kind of ground, before it's lit.
import ../land/country { Country }
import ../land/cover { Cover }
import ../numbers { Point, floor }
import ./color { Color, hex }

pub const field_meters = 128.0

pub table Crop | color: u32 {
  pasture      | 0x7fa84c
  clover       | 0x639a48
  hay          | 0xb2ba5c
  wheat        | 0xe2bf62
  poppies      | 0x97ad4e
  stubble      | 0xd4c484
  plowed       | 0x97704e
  lavender     | 0x9484be
}

const rotation: List<Crop> = [
  :pasture, :pasture, :pasture, :pasture, :pasture, :clover, :clover, :clover, :hay, :hay, :hay,
  :wheat, :wheat, :wheat, :poppies, :poppies, :stubble, :plowed, :lavender,
]

pub fn crop_at(country: Country, place: Point) -> Crop {
  dice = country.dice_for(:fields).at(floor(place.x / field_meters), floor(place.y / field_meters))
  rotation[dice.below(0, rotation.size)]
}

pub fn ground_color(country: Country, place: Point, cover: Cover) -> Color {
  patch = 0.5 + 0.6 * country.noise(:fields, place.x, place.y, 170.3)
  match cover {
    :farm => hex(crop_at(country, place).color)
    :shore => hex(0xb9b87e)
    :meadow => hex(0x6c9c48).mix(hex(0xa0b456), patch)
    :wood => hex(0x3c6a40).mix(hex(0x587c3c), patch)
    :moor => hex(0x8a9650).mix(hex(0x97795c), patch)
    :rock => hex(0x77747c).mix(hex(0x988c80), patch)
    :snow => hex(0xffffff) * 1.12
  }
}

// The side of a deep cutting is loose stone and earth, with patches of thin turf.
pub fn scree(country: Country, place: Point) -> Color {
  hex(0xa08c6c).mix(hex(0x8c9454), 0.4 + country.noise(:fields, place.x, place.y, 9.7))
}
