// The colors of the sky and of the light at each hour.
import math { pi }
import ../numbers { Point, ease, point, ramp }
import ./color { Color, hex }

pub data Palette {
  zenith: Color,
  horizon: Color,
  haze: Color,
  direct: Color,
  ambient: Color,
  cloud: Color,
}

fn palette(zenith: u32, horizon: u32, haze: u32, direct: u32, ambient: u32, cloud: u32) -> Palette {
  Palette {
    zenith: hex(zenith),
    horizon: hex(horizon),
    haze: hex(haze),
    direct: hex(direct),
    ambient: hex(ambient),
    cloud: hex(cloud),
  }
}

// Each palette is for one height of the sun, from the dead of night to broad day.
const palettes = [
  (-0.3, palette(0x0a1230, 0x2c4270, 0x263860, 0x3c4c6c, 0x384670, 0x44527c)),
  (-0.11, palette(0x18204e, 0xa8647a, 0x4a4270, 0x000000, 0x625c8c, 0x74547c)),
  (0.01, palette(0x44559a, 0xffa868, 0xb8849a, 0xb05828, 0x94809a, 0xffa890)),
  (0.17, palette(0x4f86c6, 0xffe2b4, 0xc2bfd2, 0xb88c50, 0xacaab8, 0xfff0dc)),
  (0.42, palette(0x3f86d4, 0xd8ecf4, 0xa9c8e4, 0x70643c, 0xb2b8c4, 0xffffff)),
]

pub data Daylight {
  // These are directions. `light` is toward whichever of the sun and the moon is lighting the land.
  sun: Point,
  moon: Point,
  light: Point,
  colors: Palette,
  // This is 0 by day and 1 at night, when the lamps are lit.
  darkness: F64,
}

pub fn Daylight.new(hours: F64) -> Daylight {
  (sun, moon) = (orbit(hours), orbit(hours + 12.0))

  // The moon keeps low and to the north, so that each side of the train has something to look at.
  low_moon = point(moon.x, -moon.y, moon.z * 0.45).normalize_or_zero()
  source = if sun.z > -0.11 { sun } else { low_moon }
  light = (source + point(0.0, 0.0, 0.32)).normalize_or_zero()
  Daylight {
    sun,
    moon: low_moon,
    light,
    colors: palette_for(sun.z),
    darkness: ease(0.05, -0.2, sun.z),
  }
}

// It's always autumn, so the sun rises in the southeast and sets in the southwest.
fn orbit(hours: F64) -> Point {
  angle = (hours - 6.0) / 12.0 * pi
  point(0.7 * angle.cos(), -0.7, 0.6 * angle.sin()).normalize_or_zero()
}

fn palette_for(sun_height: F64) -> Palette {
  next = max(1, palettes.find_where(entry => entry.0 > sun_height) else (palettes.size - 1))
  ((low, a), (high, b)) = (palettes[next - 1], palettes[next])
  share = ramp(low, high, sun_height)
  Palette {
    zenith: a.zenith.mix(b.zenith, share),
    horizon: a.horizon.mix(b.horizon, share),
    haze: a.haze.mix(b.haze, share),
    direct: a.direct.mix(b.direct, share),
    ambient: a.ambient.mix(b.ambient, share),
    cloud: a.cloud.mix(b.cloud, share),
  }
}

// How a color looks from a distance, on a surface that catches this share of the direct light.
pub fn Daylight.shade(self, color: Color, exposure: F64, distance: F64) -> Color {
  lit = color.times(@colors.ambient + @colors.direct * max(0.0, exposure))
  lit.mix(@colors.haze, 1.2 * distance / (distance + 8500.0))
}

test "noon is bright, midnight is dark, and each day is like the last" {
  expect Daylight(12.0).darkness == 0.0 and Daylight(12.0).sun.z > 0.6
  expect Daylight(24.0).darkness == 1.0 and Daylight(24.0).moon.z > 0.2
  expect (Daylight(9.0).sun - Daylight(33.0).sun).length() < 1e-9
}
