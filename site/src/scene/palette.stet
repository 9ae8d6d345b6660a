// The sign painters' colors, which houses, clothes, bunting and awnings are all chosen from.
import shading { Rgb, fract, srgb }

const brights: [Rgb; 8] = [
  srgb(0xf2385a),
  srgb(0xffc21f),
  srgb(0x14b8c9),
  srgb(0xff7a2b),
  srgb(0xf56fb5),
  srgb(0x3f74e8),
  srgb(0x8fd63a),
  srgb(0xa564e0),
]

pub const cream = srgb(0xfff6e0)
pub const ink = srgb(0x2a1c33)
pub const wood = srgb(0x6b4630)
pub const gold = srgb(0xffd23c)
pub const lamplight = srgb(0xffd27a)

// Any number picks a color, and adding an eighth picks the next one.
pub fn bright(choice: F32) -> Rgb { brights[(fract(choice) * 8).to_int_clamped(0, 7)] }
