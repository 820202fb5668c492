import ../rules/islanders { Place }
import ../rules/villages { strangers }

test "the index finds the same huts as looking at every one" (patch: Patch) {
  homes = strangers().homes
  found = HutIndex(homes).within(patch).map(islander => islander.id)
  expect found.size == homes.count(home => patch.covers(home)) and Set.of(found).size == found.size
  expect found.all(id => patch.covers(homes[id]))
}

test "the index finds each hut in a swath once, though its patches overlap" {
  homes = strangers().homes
  swath = [300, 400, 350].map(x => Patch { center: Place { x, y: 300 }, radius: 100 })
  found = HutIndex(homes).under(swath).map(islander => islander.id)
  expect found.sorted() == [203, 204, 302, 303, 304, 305, 403, 404]
}

test "the nearest hut has to be in the patch" {
  huts = HutIndex(strangers().homes)
  expect huts.nearest(Patch { center: Place { x: 470, y: 340 }, radius: 300 })?.id == 305
  expect huts.nearest(Patch { center: Place { x: 470, y: 340 }, radius: 49 }) is none
}
