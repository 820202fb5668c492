// Puts ten thousand huts on the land, and introduces the neighbors.
import math { tau }
import random { Rng }
import ../rules/islanders { Homes, Islander, IslanderId, Place, gap, population }
import ../rules/network { Network, Patch }
import ./hut_index { HutIndex }
import ./land { Land, map_height, map_width }

// Huts stand in staggered rows, each a little out of line.
const hut_spacing = 100
const row_spacing = 87
const untidiness = 19
const beach_width: F32 = 75

// People on two shores count as neighbors if they're within a canoe trip of this many meters.
pub const longest_paddle = 1_050

// `shoreline` is the value of `inland` at the water's edge.
pub data Settlement { network: Network, huts: HutIndex, shoreline: F32 }

// The sea is set just low enough to leave room for everyone.
pub fn settle(land: Land, edit rng: Rng) -> Settlement {
  claim result.network.has_only_neighbors()

  var sites = building_sites(edit rng).map(site => (site, land.height_at(site).to_int_clamped()))
  sites.sort_by(((_, height)) => -height)

  homes: Homes = sites[..population].map(((site, _)) => site)
  huts = HutIndex(homes)
  var network = Network(homes)
  for id in 0..population {
    invariant network.has_only_neighbors()

    for neighbor in neighbors_of(huts, homes[id]) { network.make_neighbors(id, neighbor) }
  }

  Settlement { network, huts, shoreline: F32(sites[population - 1].1) - beach_width }
}

fn building_sites(edit rng: Rng) -> List<Place> {
  var sites = List<Place>()
  for row in 1..map_height / row_spacing {
    for column in 1..map_width / hut_spacing {
      x = column * hut_spacing + row % 2 * hut_spacing / 2 + rng.between(-untidiness, untidiness)
      sites.push(Place { x, y: row * row_spacing + rng.between(-untidiness, untidiness) })
    }
  }

  sites
}

// The nearest hut in each of six directions. Someone who has all six always knows a neighbor who's
// closer to any address, so coconuts only get stuck where they face open water.
fn neighbors_of(huts: HutIndex, home: Place) -> List<IslanderId> {
  next_door = nearest_each_way(huts, Patch { center: home, radius: 2 * hut_spacing })
  if next_door.size == 6 { return next_door }
  nearest_each_way(huts, Patch { center: home, radius: longest_paddle })
}

fn nearest_each_way(huts: HutIndex, patch: Patch) -> List<IslanderId> {
  home = patch.center
  var nearest: List<Islander?> = List.filled(6, none)
  for other in huts.within(patch) {
    if other.home == home { continue }
    way = direction(home, other.home)
    if nearest[way] is some(best) and gap(home, best.home) <= gap(home, other.home) { continue }
    nearest[way] = other
  }

  nearest.filter_map(neighbor => neighbor?.id)
}

// Which sixth of the compass `to` lies in, counting clockwise from the east.
fn direction(from: Place, to: Place) -> Int {
  turns = F64(to.y - from.y).atan2(F64(to.x - from.x)) / tau
  (turns * 6.0).round().to_int_clamped().floor_mod(6)
}
