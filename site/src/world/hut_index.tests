import ../rules/islanders { Place }
import ../rules/villages { strangers }

test "the index finds the same huts as looking at every one" (patch: Patch) {
  homes = strangers().homes
  found = HutIndex(homes).within(patch).map(islander => islander.id)
  expect found.size == homes.count(home => patch.covers(home)) and Set.of(found).size == found.size
  expect found.all(id => patch.covers(homes[id]))
}

test "the nearest hut has to be in the patch" {
  huts = HutIndex(strangers().homes)
  expect huts.nearest(Patch { center: Place { x: 470, y: 340 }, radius: 300 })?.id == 305
  expect huts.nearest(Patch { center: Place { x: 470, y: 340 }, radius: 49 }) is none
}
