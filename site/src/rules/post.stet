// All the coconuts that are out, and the count of them. Time passes in ticks, 60 to a second.
import ./coconut { Coconut }
import ./friends { Reach }
import ./islanders { Islander, IslanderId }
import ./network { Network, keeps_ages, marks_change }

// A coconut on its way. It's in the air from `thrown_at`, and its holder looks at it when it's
// `due`. One that's waiting its turn on a porch has no `thrown_at`.
pub data Parcel { coconut: Coconut, thrown_at: Int? = none, due: Int }

// The network is kept here so that it can't change without the stranded coconuts being looked at.
pub type Post {
  pub readonly network: Network,
  pub readonly now: Int = 0,
  pub readonly painted: Int = 0,
  pub readonly traveling: List<Parcel> = [],
  pub readonly stranded: List<Coconut> = [],
  pub readonly delivered: Int = 0,
}
  // The count of coconuts always balances.
  claim @painted == @traveling.size + @stranded.size + @delivered
  claim @delivered >= 0
  // A coconut is never left on a porch while its holder has a closer friend, or if it's theirs.
  claim every coconut in @stranded { is_stuck(coconut, @network) }
  // And one that sits on a porch with nowhere to go never counts as on the way, even for a tick,
  // since the post may be paused.
  claim every parcel in @traveling {
    if parcel.thrown_at is none {
      not is_stuck(parcel.coconut, @network)
    } else {
      parcel.due > @now
    }
  }
  // A story finds its coconut by number, so no two share one, and none has one that's yet to come.
  claim every number: Int {
    copies(number, @traveling, @stranded) <= if 1 <= number <= @painted { 1 } else { 0 }
  }
  // None is counted as on the way while it sits forgotten. Each is due within two seconds.
  claim every parcel in @traveling { parcel.due < @now + 120 }

spec fn copies(number: Int, parcels: [Parcel], coconuts: [Coconut]) -> Int {
  parcels.count(parcel => parcel.coconut.number == number)
    + coconuts.count(coconut => coconut.number == number)
}

spec fn is_stuck(coconut: Coconut, network: Network) -> Bool {
  coconut.has_no_way_on(network) and not coconut.has_arrived()
}

spec fn landing_stuck(parcels: [Parcel], now: Int, network: Network) -> [Coconut] {
  parcels
    .filter(parcel => parcel.due <= now and is_stuck(parcel.coconut, network))
    .map(parcel => parcel.coconut)
}

spec fn landing_home(parcels: [Parcel], now: Int) -> [Coconut] {
  parcels
    .filter(parcel => parcel.due <= now and parcel.coconut.holder() == parcel.coconut.addressee)
    .map(parcel => parcel.coconut)
}

// The parcels that are neither delivered nor stranded stay on the way, in the same order.
spec fn the_rest_go_on(before: [Parcel], after: [Parcel], now: Int, network: Network) -> Bool {
  rest = before.filter(parcel => parcel.due > now or not parcel.coconut.has_no_way_on(network))
  after.size == rest.size
    and every k in 0..rest.size { moves_when_due(rest[k], after[k], now, network) }
}

// A parcel is left alone until it's due. Then the same coconut, with its journey so far, is thrown
// to the one friend whom its holder chooses.
spec fn moves_when_due(before: Parcel, after: Parcel, now: Int, network: Network) -> Bool {
  if before.due > now { return after == before }

  network.next_holder(before.coconut.holder(), before.coconut.addressee.home) is some(friend)
    and after.coconut.has_label_of(before.coconut)
    and after.coconut.handovers == before.coconut.handovers + [friend]
    and after.thrown_at == now
    and after.due == now + flight_ticks(friend.reach)
}

// Whether the parcels hold just those of the coconuts that have a way on, still on their porches.
spec fn are_freed(coconuts: [Coconut], parcels: [Parcel], network: Network) -> Bool {
  parcels.map(parcel => parcel.coconut)
      == coconuts.filter(coconut => not coconut.has_no_way_on(network))
    and every parcel in parcels { parcel.thrown_at is none }
}

// Whether this very coconut is on the way or on a porch.
pub spec fn Post.holds(self, coconut: Coconut) -> Bool {
  @stranded.has(coconut) or any parcel in @traveling { parcel.coconut == coconut }
}

// Whether it's still out, though perhaps farther along.
pub spec fn Post.still_has(self, coconut: Coconut) -> Bool {
  @stranded.has(coconut) or any parcel in @traveling { parcel.coconut.has_label_of(coconut) }
}

// Whether no coconut that's out has this number.
pub spec fn Post.has_let_go(self, number: Int) -> Bool {
  copies(number, @traveling, @stranded) == 0
}

pub proof fn numbers_are_unique(post: Post) {
  claim every one: Coconut, other: Coconut {
    if post.holds(one) and post.holds(other) and one.number == other.number { one == other }
  }

  prove every one: Coconut, other: Coconut {
    if post.holds(one) and post.holds(other) and one.number == other.number and one != other {
      copies(one.number, post.traveling, post.stranded) >= 2
    }
  }
}

// A long throw takes longer, so that the eye can follow it. It still counts as one handover.
pub table flight_ticks(reach: Reach) -> Int {
  :neighbor => 14
  :short    => 30
  :middling => 55
  :enormous => 95
}

// Coconuts that are freed together leave over this many ticks, in a stream.
const unloading_ticks = 120

pub fn Post.new(take network: Network) -> Post { Post { network } }

// Paints a coconut and puts it on the sender's porch. Returns its number.
pub fn Post.send(edit self, from: IslanderId, to: IslanderId) -> Int {
  claim @painted == old @painted + 1 and result == @painted

  // The new coconut is the one that was asked for. It sets out now, from the sender's own porch.
  claim any coconut: Coconut {
    coconut.number == result
      and coconut.sender == Islander { id: from, home: @network.homes[from] }
      and coconut.addressee == Islander { id: to, home: @network.homes[to] }
      and coconut.edition == @network.edition
      and coconut.handovers.is_empty()
      and is_set_down(coconut, old self, self)
  }

  // Nothing else changes.
  claim @traveling.starts_with(old @traveling) and @stranded.starts_with(old @stranded)
  claim identical(@network, old @network) and @now == old @now and @delivered == old @delivered

  number = @painted + 1
  coconut = Coconut(number, @network.islander(from), @network.islander(to), @network.edition)
  if must_stay(coconut, @network) {
    @stranded.push(coconut)
  } else {
    @traveling.push(Parcel { coconut, due: @now + flight_ticks(:neighbor) })
  }

  @painted = number
  number
}

// Whether the coconut has been added to the stranded ones if it's stuck, and otherwise waits its
// turn.
spec fn is_set_down(coconut: Coconut, before: Post, after: Post) -> Bool {
  if is_stuck(coconut, after.network) { return after.stranded == before.stranded + [coconut] }

  after.traveling.size == before.traveling.size + 1
    and after.traveling.last() is some(parcel)
    and parcel.coconut == coconut
    and parcel.thrown_at is none
}

fn must_stay(coconut: Coconut, network: Network) -> Bool {
  claim result == is_stuck(coconut, network)

  not coconut.has_arrived()
    and network.next_holder(coconut.holder(), coconut.addressee.home) is none
}

// Moves on each coconut that's due, and returns those that were delivered.
pub fn Post.tick(edit self) -> List<Coconut> {
  claim @painted == old @painted
  claim @now == old @now + 1 and identical(@network, old @network)

  // A coconut is counted as delivered just when it lands on its addressee's porch.
  claim @delivered == old @delivered + result.size
  claim every coconut in result { coconut.holder() == coconut.addressee }
  claim result == landing_home(old @traveling, @now)

  // Time alone never takes a stranded coconut off its porch, and each one that lands with nowhere
  // to go joins them.
  claim @stranded == old @stranded + landing_stuck(old @traveling, @now, @network)

  // Each of the rest is the same coconut as before, and is handed on just if it's due.
  claim the_rest_go_on(old @traveling, @traveling, @now, @network)

  // No coconut is lost, and no delivery is made up or made twice.
  claim every coconut: Coconut {
    if (old self).holds(coconut) { @still_has(coconut) or result.has(coconut) }
  }

  claim every coconut in result { (old self).holds(coconut) and @has_let_go(coconut.number) }

  @now += 1
  var arrivals = List<Coconut>()
  parcels = replace(edit @traveling, [])
  for done, parcel in take parcels {
    invariant @traveling.size + @stranded.size + arrivals.size == old @stranded.size + done
    invariant @stranded == old @stranded + landing_stuck((old @traveling)[..done], @now, @network)
    invariant every number: Int {
      copies(number, @traveling, @stranded) + copies(number, [], arrivals)
        == copies(number, (old @traveling)[..done], old @stranded)
    }

    invariant arrivals == landing_home((old @traveling)[..done], @now)
    invariant the_rest_go_on((old @traveling)[..done], @traveling, @now, @network)

    if parcel.due > @now {
      @traveling.push(parcel)
      continue
    }

    var coconut = take parcel.coconut
    if coconut.has_arrived() {
      arrivals.push(coconut)
    } else if coconut.pass_on(@network) {
      due = @now + flight_ticks(coconut.handovers[coconut.handovers.size - 1].reach)
      @traveling.push(Parcel { coconut, thrown_at: @now, due })
    } else {
      @stranded.push(coconut)
    }
  }

  @delivered += arrivals.size
  arrivals
}

// Changes the ties, and looks again at each coconut that's on a porch.
pub fn Post.rewire(edit self, change: fn(edit Network)) {
  claim @painted == old @painted and @delivered == old @delivered
  claim keeps_ages(old @network, @network)
  claim marks_change(old @network, @network)
  claim @network.homes == old @network.homes

  // Those that still have nowhere to go stay, and any that lost their way on while they waited join
  // them.
  claim @stranded
    == (old @stranded).filter(coconut => coconut.has_no_way_on(@network))
      + cut_off(old @traveling, @network)

  // The heaps are only laid out afresh when the edition moves, so until then none may shrink.
  claim if @network.edition == old @network.edition { @stranded == old @stranded }

  // The rest on the way are left alone, and those that are freed wait their turn just as they were.
  claim @now == old @now and @traveling.starts_with(undisturbed(old @traveling, @network))
  claim are_freed(old @stranded, @traveling[undisturbed(old @traveling, @network).size..], @network)
  claim every coconut: Coconut {
    if (old self).holds(coconut) { @holds(coconut) }
  }

  change(edit @network)
  newly_stranded = take_cut_off(edit @traveling, @network)
  free_stranded(edit @stranded, edit @traveling, @network, @now)
  @stranded.append(newly_stranded)
}

// Whether it was waiting its turn on a porch, and now has nowhere to go.
spec fn is_cut_off(parcel: Parcel, network: Network) -> Bool {
  parcel.thrown_at is none and is_stuck(parcel.coconut, network)
}

spec fn cut_off(parcels: [Parcel], network: Network) -> [Coconut] {
  parcels.filter(parcel => is_cut_off(parcel, network)).map(parcel => parcel.coconut)
}

spec fn undisturbed(parcels: [Parcel], network: Network) -> [Parcel] {
  parcels.filter(parcel => not is_cut_off(parcel, network))
}

fn take_cut_off(edit traveling: List<Parcel>, network: Network) -> List<Coconut> {
  claim result == cut_off(old traveling, network)
  claim traveling == undisturbed(old traveling, network)
  claim traveling.size + result.size == old traveling.size
  claim every number: Int {
    copies(number, traveling, result) == copies(number, old traveling, [])
  }

  var taken = List<Coconut>()
  parcels = replace(edit traveling, [])
  for done, parcel in take parcels {
    invariant taken == cut_off((old traveling)[..done], network)
    invariant traveling == undisturbed((old traveling)[..done], network)
    invariant traveling.size + taken.size == done

    if parcel.thrown_at is none and must_stay(parcel.coconut, network) {
      taken.push(take parcel.coconut)
    } else {
      traveling.push(parcel)
    }
  }

  taken
}

// Sends on each stranded coconut that has somewhere to go.
fn free_stranded(
  edit stranded: List<Coconut>,
  edit traveling: List<Parcel>,
  network: Network,
  now: Int,
) {
  claim stranded == (old stranded).filter(coconut => coconut.has_no_way_on(network))
  claim traveling.starts_with(old traveling)
  claim are_freed(old stranded, traveling[old traveling.size..], network)
  claim every k in old traveling.size..traveling.size {
    traveling[k].due < now + unloading_ticks
      and traveling[k].thrown_at is none
      and not traveling[k].coconut.has_no_way_on(network)
  }

  claim traveling.size + stranded.size == old traveling.size + old stranded.size
  claim every number: Int {
    copies(number, traveling, stranded) == copies(number, old traveling, old stranded)
  }

  waiting = replace(edit stranded, [])
  for done, coconut in take waiting {
    invariant stranded == (old stranded)[..done].filter(kept => kept.has_no_way_on(network))
    invariant every number: Int {
      copies(number, traveling, stranded) == copies(number, old traveling, (old stranded)[..done])
    }

    if network.next_holder(coconut.holder(), coconut.addressee.home) is none {
      stranded.push(coconut)
    } else {
      due = now + coconut.number % unloading_ticks
      traveling.push(Parcel { coconut, due })
    }
  }
}

// The coconut with this number, unless it has been delivered.
pub fn Post.find(self, number: Int) -> Coconut? {
  claim if result is some(found) { @holds(found) and found.number == number }
  claim if result is none {
    every coconut: Coconut { not @holds(coconut) or coconut.number != number }
  }

  if @traveling.first_where(parcel => parcel.coconut.number == number) is some(parcel) {
    return parcel.coconut
  }

  @stranded.first_where(coconut => coconut.number == number)
}
