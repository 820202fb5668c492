// Which porches have stranded coconuts, and which coconuts those are.
import ../rules/coconut { Coconut }
import ../rules/islanders { IslanderId }
import ../rules/post { Post, numbers_are_unique }
import ./names { name_of }

pub data Porch { owner: IslanderId, name: Text, count: Int }

// What's painted on a coconut.
pub data Label { number: Int, sender: IslanderId, addressee: IslanderId }

fn Label.of(coconut: Coconut) -> Label {
  Label { number: coconut.number, sender: coconut.sender.id, addressee: coconut.addressee.id }
}

// The porches that have stranded coconuts, fullest first and then in alphabetical order.
pub fn porches_of(post: Post) -> List<Porch> {
  claim every coconut in post.stranded {
    result.count(porch => porch.owner == coconut.holder().id) == 1
  }

  claim every porch in result {
    porch.count == post.stranded.count(coconut => coconut.holder().id == porch.owner)
      and porch.count > 0
      and porch.name == name_of(porch.owner)
  }

  claim result.sum(porch => porch.count) == post.stranded.size
  claim every k in 1..result.size {
    result[k - 1].count > result[k].count
      or (result[k - 1].count == result[k].count and result[k - 1].name <= result[k].name)
  }

  counts = count_by_porch(post.stranded)
  var porches = counts.map((owner, count) => Porch { owner, name: name_of(owner), count })
  prove every id: IslanderId {
    porches.count(porch => porch.owner == id) == if counts.has(id) { 1 } else { 0 }
  }

  prove porches.sum(porch => porch.count) == post.stranded.size

  porches.sort_by(porch => (-porch.count, porch.name[..]))
  prove every id: IslanderId {
    porches.count(porch => porch.owner == id) == if counts.has(id) { 1 } else { 0 }
  }

  prove every coconut in post.stranded { counts.has(coconut.holder().id) }
  porches
}

fn count_by_porch(coconuts: [Coconut]) -> Map<IslanderId, Int> {
  claim is_count_of(result, coconuts)

  var counts = Map<IslanderId, Int>()
  for done, coconut in coconuts {
    invariant is_count_of(counts, coconuts[..done])

    counts.get_or_insert(coconut.holder().id, 0) += 1
  }

  counts
}

spec fn is_count_of(counts: Map<IslanderId, Int>, coconuts: [Coconut]) -> Bool {
  counts.values().sum() == coconuts.size and every id: IslanderId {
    held = coconuts.count(coconut => coconut.holder().id == id)
    counts.get(id) == if held == 0 { none } else { some(held) }
  }
}

// The coconuts that are stranded on one porch, lowest number first.
pub fn waiting_on(post: Post, owner: IslanderId) -> List<Label> {
  claim result.size == post.stranded.count(coconut => coconut.holder().id == owner)
  claim every coconut in post.stranded {
    result.count(label => label.number == coconut.number)
      == if coconut.holder().id == owner { 1 } else { 0 }
  }

  // Each is truly labeled, and the post can find it, so it can be followed.
  claim every label in result {
    post.find(label.number) is some(coconut)
      and post.stranded.has(coconut)
      and coconut.holder().id == owner
      and (label.sender, label.addressee) == (coconut.sender.id, coconut.addressee.id)
  }

  claim every k in 1..result.size { result[k - 1].number <= result[k].number }

  var labels = List<Label>()
  for done, coconut in post.stranded {
    invariant labels
      == post.stranded[..done].filter(held => held.holder().id == owner).map(held => Label.of(held))
    invariant every number: Int {
      labels.count(label => label.number == number)
        == post.stranded[..done].count(held => held.number == number and held.holder().id == owner)
    }

    if coconut.holder().id == owner { labels.push(Label.of(coconut)) }
  }

  proof numbers_are_unique(post)
  prove every coconut in post.stranded {
    post.stranded.count(held => held.number == coconut.number) == 1
  }

  prove every coconut in post.stranded {
    labels.count(label => label.number == coconut.number)
      == if coconut.holder().id == owner { 1 } else { 0 }
  }

  labels.sort_by(label => label.number)
  labels
}
