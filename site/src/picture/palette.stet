// The colors that carry a meaning. style.css has the same ones, for the page's legends.
import shading { Rgb, srgb }
import ../rules/friends { Reach }

pub const stranded = srgb(0xff5a47)
pub const shortest = srgb(0x62b8ff)
pub const delivered = srgb(0xd4ff8a)

const cream = srgb(0xf2e6cf)
const mint = srgb(0x5cf2c0)
const amber = srgb(0xffc03d)
const orchid = srgb(0xf27dff)

pub table of(reach: Reach) -> Rgb {
  :neighbor => cream
  :short    => mint
  :middling => amber
  :enormous => orchid
}
