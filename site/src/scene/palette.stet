// The colors that mean something. Each kind of thing keeps its own, in the picture and in the key.
import shading { Rgb, clamp, srgb }
import ../rules/remedies { Remedy }
import ../tools { Tool }

// The ground's color at each believed distance, from the destination up to fifteen hops.
pub const levels: [Rgb; 16] = [
  srgb(0xffd466), srgb(0xa9dc62), srgb(0x56c878), srgb(0x27ad98),
  srgb(0x2a92a5), srgb(0x3178b4), srgb(0x4461bb), srgb(0x5b52bd),
  srgb(0x7548ba), srgb(0x9041b2), srgb(0xab3ba3), srgb(0xc5368d),
  srgb(0xdb3873), srgb(0xec4458), srgb(0xf85c3f), srgb(0xff7e2b),
]

pub const fog = srgb(0x8d9ab3)
pub const lighthouse = srgb(0xffdf80)
pub const cable = srgb(0x7f93b0)
pub const cut = srgb(0xff4433)

// A parcel with all of its hops, and one with none.
pub const parcel = srgb(0xffb83d)
pub const spent = srgb(0xff6a3c)

// An announcement of a distance, and one that there's no way.
pub const news = srgb(0x6fe9ff)
pub const bad_news = srgb(0xc4adff)

// A route that reaches the destination, and one that leans on nothing.
pub const sound = srgb(0xe4f2e6)
pub const leaning = srgb(0xff7d92)
pub const burning = srgb(0xff3d8b)

// Between whole numbers, this blends the two nearest colors.
pub fn of_level(level: F32) -> Rgb {
  below = level.to_int_clamped(0, 14)
  levels[below].mix(levels[below + 1], clamp(level - F32(below), 0, 1))
}

pub table of_remedy(remedy: Remedy) -> Rgb {
  :split_horizon     => srgb(0x5cf2b0)
  :poison_reverse    => srgb(0xc58cff)
  :triggered_updates => srgb(0xf6f060)
  :hold_down         => srgb(0xff9d5c)
  :sequence_numbers  => srgb(0x6cb8ff)
}

pub fn of_tool(tool: Tool) -> Rgb {
  if tool.remedy is some(remedy) { return of_remedy(remedy) }
  match tool {
    :cut => srgb(0xff8f80)
    :lighthouse => lighthouse
    :parcels => parcel
    else => sound
  }
}
