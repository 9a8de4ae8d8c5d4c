import vectors { Vec3 }

// Red, green and blue are x, y and z, from 0 to 1.
pub type Color = Vec3<F64>

// A color that's ready to paint, as 0xrrggbbaa.
pub type Ink = u32

pub fn hex(code: u32) -> Color {
  Color { x: F64(code >> 16), y: F64((code >> 8) & 0xff), z: F64(code & 0xff) } * (1.0 / 255.0)
}

pub fn ink(color: Color, opacity: F64 = 1.0) -> Ink {
  (byte(color.x) << 24) | (byte(color.y) << 16) | (byte(color.z) << 8) | byte(opacity)
}

// Whether two inks are too close for anyone to tell apart.
pub fn are_alike(a: Ink, b: Ink) -> Bool {
  (Int(a >> 24) - Int(b >> 24)).abs() + (Int((a >> 16) & 0xff) - Int((b >> 16) & 0xff)).abs() <= 5
}

fn byte(level: F64) -> u32 { u32((level * 255.0 + 0.5).to_int_clamped(0, 255)) }

expect ink(hex(0x12ab7f)) == 0x12ab7fff and ink(hex(0x808080) * 3.0, opacity: 0.0) == 0xffffff00
