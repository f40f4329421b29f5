// The colors of the world.
import shading { Rgb, srgb }

pub const night = srgb(0x0d1520)
pub const concrete = srgb(0x1d2c3c)
pub const pavement = srgb(0x3b4756)
pub const asphalt = srgb(0x171e29)
pub const wood = srgb(0xc99a62)
pub const dark_wood = srgb(0x80583a)
pub const blueprint = srgb(0x173a63)
pub const steel = srgb(0xc9d5df)
pub const ink = srgb(0x10161f)
pub const lamplight = srgb(0xffd9a0)

// A bench's lamp shows one of these.
pub const working = srgb(0x55e08a)
pub const short = srgb(0xffa826)
pub const unasked = srgb(0x6f9fdc)
pub const stopped = srgb(0xff4d55)

const skins = [srgb(0xf2c9a5), srgb(0xb97d55), srgb(0xe0ac80), srgb(0x82553a)]

pub fn skin(person: Int) -> Rgb { skins[person.floor_mod(skins.size)] }
