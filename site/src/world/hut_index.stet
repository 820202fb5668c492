// Finds the huts near a place without looking at all ten thousand.
import ../rules/islanders { Homes, Islander, gap, population }
import ../rules/network { Patch, covers }

const cell_meters = 200
const cells_across = 151

// The islanders in each square of the map, in rows from the top.
pub type HutIndex { cells: List<List<Islander>> }

fn cell_of(meters: Int) -> Int { (meters / cell_meters).clamp(0, cells_across - 1) }

pub fn HutIndex.new(homes: Homes) -> HutIndex {
  var cells = List.filled(cells_across * cells_across, List<Islander>())
  for id in 0..population {
    home = homes[id]
    cells[cell_of(home.y) * cells_across + cell_of(home.x)].push(Islander { id, home })
  }

  HutIndex { cells }
}

pub fn HutIndex.within(self, patch: Patch) -> List<Islander> {
  Patch { center, radius } = patch
  var found = List<Islander>()
  for row in cell_of(center.y - radius)..=cell_of(center.y + radius) {
    for column in cell_of(center.x - radius)..=cell_of(center.x + radius) {
      for islander in @cells[row * cells_across + column] {
        if patch.covers(islander.home) { found.push(islander) }
      }
    }
  }

  found
}

// Everyone in a swath, once each.
pub fn HutIndex.under(self, swath: [Patch]) -> List<Islander> {
  var found = List<Islander>()
  for k, patch in swath {
    found.append(@within(patch).filter(islander => not covers(swath[..k], islander.home)))
  }

  found
}

// Whoever lives nearest the middle of the patch, if anyone lives in it.
pub fn HutIndex.nearest(self, patch: Patch) -> Islander? {
  @within(patch).min_by(islander => gap(patch.center, islander.home))
}
