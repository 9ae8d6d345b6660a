// What each person looks like, which is the same on foot and through a truck's window.
import shading { Rgb, fract, random, srgb }
import ../purses { RiderId }
import ./palette { bright, cream }

const dark_skin = srgb(0x3d2317)
const light_skin = srgb(0x8a5533)

// A random number from 0 to 1, which settles everything about someone's looks.
pub fn luck_of(id: RiderId) -> F32 { random(id + 7000) }

pub fn skin(luck: F32) -> Rgb { dark_skin.mix(light_skin, fract(luck * 13)) }

pub fn shirt(luck: F32) -> Rgb {
  if fract(luck * 31) < 0.1 { cream } else { bright(luck * 7) }
}
