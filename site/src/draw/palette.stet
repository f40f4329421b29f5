// The colors of the world.
import shading { Rgb, srgb }
import ../rules/part { Part }

pub const night = srgb(0x0d1520)
pub const concrete = srgb(0x1d2c3c)
pub const pavement = srgb(0x3b4756)
pub const asphalt = srgb(0x171e29)
pub const wood = srgb(0xc99a62)
pub const dark_wood = srgb(0x80583a)
pub const blueprint = srgb(0x173a63)
pub const steel = srgb(0xc9d5df)
pub const ink = srgb(0x10161f)
pub const chosen = srgb(0xb4c4d8)
pub const trail = srgb(0xd9b8ff)
pub const lamplight = srgb(0xffd9a0)

// A bench's lamp shows one of these.
pub const working = srgb(0x55e08a)
pub const short = srgb(0xffa826)
pub const unasked = srgb(0x6f9fdc)
pub const stopped = srgb(0xff4d55)

const skins = [srgb(0xf2c9a5), srgb(0xb97d55), srgb(0xe0ac80), srgb(0x82553a)]

pub fn skin(person: Int) -> Rgb { skins[person.floor_mod(skins.size)] }

const paints = [
  srgb(0xf2545b), srgb(0x3fd0c9), srgb(0xffc93c), srgb(0x9d7bff), srgb(0x8fdc5a), srgb(0xff8fc7),
  srgb(0x4da8ff),
]

// A frame is painted by its serial number, so one can be followed all the way to the road.
pub fn paint(serial: Int) -> Rgb { paints[serial.floor_mod(paints.size)] }

const part_colors = Part.all.map(part => srgb(hex_of(part)))

// The color of a part, and of the belts and cards that serve it.
pub fn of_part(part: Part) -> Rgb { part_colors[Int(part)] }

table hex_of(part: Part) -> u32 {
  :spoke            => 0xbfe3ff
  :tire             => 0xa58cf0
  :tube             => 0x45d6c0
  :screw            => 0xffd24a
  :pad              => 0xff7f6b
  :cog              => 0xf0a35e
  :rim              => 0x62c8f0
  :pedal            => 0xff9aa8
  :wheel            => 0x7fa6ff
  :frame            => 0x5fdc8c
  :handlebar        => 0xb4e05c
  :saddle           => 0xf08a5a
  :crank            => 0xf08ad0
  :bicycle or :ride => 0xf4ead2
}
