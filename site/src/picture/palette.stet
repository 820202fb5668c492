// The colors that carry a meaning. style.css has the same ones, for the page's legends.
import shading { srgb }

pub const stranded = srgb(0xff5a47)
