// Scatters trees, hedges, rocks and flowers. Each size of tile adds its own, so the country fills
// in as the train comes near, and what was seen from afar stays where it was.
import ../land/cover { Cover }
import ../land/dice { Dice }
import ../numbers { Point, ease, floor }
import ../railway/earthworks { bareness }
import ../railway/route { Route }
import ./color { Color, hex }
import ./ground_colors { crop_at, field_meters }

// `height` is the usual one, and `clearance` is how far it's kept from the track, in meters.
pub table Species | height: F64 | clearance: F64 {
  oak             | 14.0        | 24.0
  pine            | 19.0        | 22.0
  poplar          | 21.0        | 18.0
  bush            | 2.6         | 12.0
  scrub           | 1.0         | 8.0
  rock            | 1.1         | 8.0
  sheep           | 1.2         | 26.0
  bale            | 1.6         | 26.0
  tuft            | 0.55        | 7.0
  flowers         | 0.7         | 7.0
}

// `reach` is the distance from which it can be seen.
pub data Prop { species: Species, x: F64, y: F64, height: F64, color: Color, reach: F64 }

// A square of ground that's to be filled.
pub data Patch { center: Point, size: F64, cover: Cover, reach: F64 }

pub fn scatter(route: Route, patch: Patch) -> List<Prop> {
  dice = route.country.dice_for(:scatter).at(floor(patch.center.x), floor(patch.center.y))
  var props = List<Prop>()
  for i in 0..floor(tree_count(patch) + dice.throw(0)) {
    props.push(tree(route, patch, dice.fork(i)))
  }

  if patch.cover == :farm { props.append(hedgerows(route, patch, dice.fork(10))) }
  if patch.size <= 32.0 { props.append(undergrowth(route, patch, dice.fork(11))) }
  if patch.size <= 32.0 { props.append(cutting_side(route, patch, dice.fork(12))) }
  props.filter(prop => not is_in_the_way(route, prop))
}

// Nothing grows on the line, and no tree hides a town's church from its platform.
fn is_in_the_way(route: Route, prop: Prop) -> Bool {
  if route.approach(prop.x, prop.y, prop.species.clearance) is not none { return true }
  prop.height > 5.0 and route.stops.any(stop => {
    (prop.x - F64(stop.church.x)).abs() < 45.0 and (prop.y - F64(stop.church.y)).abs() < 160.0
  })
}

fn tree_count(patch: Patch) -> F64 {
  if not (32.0 <= patch.size <= 128.0) { return 0.0 }
  match patch.cover {
    :wood => if patch.size == 128.0 { 5.0 } else { 2.0 }
    :meadow | :moor | :shore => patch.size / 230.0
    :farm | :rock | :snow => 0.0
  }
}

fn somewhere(patch: Patch, dice: Dice, species: Species, color: Color) -> Prop {
  Prop {
    species,
    x: patch.center.x + patch.size * dice.between(0, -0.5, 0.5),
    y: patch.center.y + patch.size * dice.between(1, -0.5, 0.5),
    height: species.height * dice.between(2, 0.7, 1.25),
    color: color * dice.between(3, 0.88, 1.1),
    reach: patch.reach,
  }
}

// Pines take over with height, and some districts are further into autumn than others.
fn tree(route: Route, patch: Patch, dice: Dice) -> Prop {
  if patch.cover != :farm and dice.throw(4) < ease(0.0, 130.0, patch.center.z) {
    return somewhere(patch, dice, :pine, hex(0x2f6048))
  }

  autumn = route.country.noise(:autumn, patch.center.x, patch.center.y, 4100.7)
  is_turning = dice.throw(5) < 0.1 + 1.8 * autumn
  (dark, light) = if is_turning { (0xc8662e, 0xe0b040) } else { (0x3f7c3c, 0x74a044) }
  somewhere(
    patch,
    dice,
    if dice.throw(6) < 0.14 { :poplar } else { :oak },
    hex(u32(dark)).mix(hex(u32(light)), dice.throw(7)),
  )
}

// A patch has a hedge along its west or south side where that's the edge of a field.
fn hedgerows(route: Route, patch: Patch, dice: Dice) -> List<Prop> {
  (west, south) = (patch.center.x - patch.size / 2.0, patch.center.y - patch.size / 2.0)
  count = hedge_plants(floor(patch.size))
  var props = List<Prop>()
  for i in 0..2 * count {
    runs_north = i < count
    if (if runs_north { west } else { south }).floor_mod(field_meters) != 0.0 { continue }
    plant = if patch.size == 128.0 {
      tree(route, patch, dice.fork(i))
    } else {
      somewhere(patch, dice.fork(i), :bush, hex(0x4c8040))
    }

    if plant.species != :bush and dice.throw(i + 20) < 0.4 { continue }
    along = patch.size * (F64(i % count) + dice.between(i, 0.1, 0.9)) / F64(count)
    props.push(
      if runs_north {
        Prop { ..plant, x: west + 0.5, y: south + along }
      } else {
        Prop { ..plant, x: west + along, y: south + 0.5 }
      }
    )
  }

  props
}

table hedge_plants(patch_size: Int) -> Int {
  128  => 1
  64   => 3
  32   => 3
  16   => 1
  else => 0
}

fn undergrowth(route: Route, patch: Patch, dice: Dice) -> List<Prop> {
  (species, color, usual) = small_life(route, patch) else return []
  List.filled_by(floor(usual + dice.throw(0)), i => somewhere(patch, dice.fork(i), species, color))
}

// Gorse, heather, bracken and bramble.
const scrub_colors = [hex(0xb0a838), hex(0x8c6488), hex(0xa86c34), hex(0x44703c), hex(0x557f3c)]

// Rock breaks out of the side of a deep cutting, and scrub takes root round it.
fn cutting_side(route: Route, patch: Patch, dice: Dice) -> List<Prop> {
  if route.approach(patch.center.x, patch.center.y, 26.0 + patch.size / 2.0) is none { return [] }
  List.filled_by(6, i => dice.fork(i)).filter_map(own => {
    prop = if own.throw(4) < 0.55 {
      somewhere(patch, own, :rock, hex(0x948c84))
    } else {
      somewhere(patch, own, :scrub, scrub_colors[own.below(5, scrub_colors.size)])
    }

    if own.throw(6) < bareness(route, prop.x, prop.y) { some(prop) } else { none }
  })
}

// What else lives on a patch, with its color and how many there usually are.
fn small_life(route: Route, patch: Patch) -> (Species, Color, F64)? {
  crop = if patch.cover == :farm { some(crop_at(route.country, patch.center)) } else { none }
  if patch.size == 32.0 {
    return match crop {
      some(:pasture) => (:sheep, hex(0xf8f4e8), 0.8)
      some(:stubble) | some(:hay) => (:bale, hex(0xe6c064), 0.6)
      none => (:bush, hex(0x557f3c), 0.4)
      else => none
    }
  }

  match crop {
    some(:poppies) => (:flowers, hex(0xe8402c), 3.0)
    some(grown) => (:tuft, hex(grown.color) * 0.9, 1.5)
    none if patch.size == 16.0 => (:flowers, hex(0xfff0a0), 5.0)
    none => (:tuft, hex(0x6f9a44), 5.0)
  }
}
