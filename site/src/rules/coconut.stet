// A painted coconut, and the hands that it has passed through.
import ./friends { Friend }
import ./islanders { Islander, gap }
import ./network { Network }

// `edition` is the network's when the coconut set out. Each handover names who received it.
pub type Coconut {
  pub readonly number: Int,
  pub readonly sender: Islander,
  pub readonly addressee: Islander,
  pub readonly edition: Int,
  pub readonly handovers: List<Friend> = [],
}
  // Every handover has brought it strictly closer to its address.
  claim every k in 0..@handovers.size {
    gap(@holder_after(k + 1).home, @addressee.home) < gap(@holder_after(k).home, @addressee.home)
  }

pub fn Coconut.new(number: Int, sender: Islander, addressee: Islander, edition: Int) -> Coconut {
  Coconut { number, sender, addressee, edition }
}

// Who had it after this many handovers.
pub fn Coconut.holder_after(self, count: Int) -> Islander {
  if count == 0 { @sender } else { @handovers[count - 1].who }
}

pub fn Coconut.holder(self) -> Islander { @holder_after(@handovers.size) }

pub fn Coconut.has_arrived(self) -> Bool { @holder() == @addressee }

// Whether nobody in the holder's address book lives closer to the address than the holder does.
pub spec fn Coconut.has_no_way_on(self, network: Network) -> Bool {
  every friend in network.books[@holder().id] {
    gap(friend.who.home, @addressee.home) >= gap(@holder().home, @addressee.home)
  }
}

// Whether these are one coconut, perhaps at different points of its journey.
pub spec fn Coconut.has_label_of(self, other: Coconut) -> Bool {
  @number == other.number
    and @sender == other.sender
    and @addressee == other.addressee
    and @edition == other.edition
}

// Hands it to the holder's closest friend. Returns false if it has to stay where it is.
pub fn Coconut.pass_on(edit self, network: Network) -> Bool {
  claim result == not (old self).has_no_way_on(network)
  claim if not result { identical(self, old self) }
  claim if network.next_holder(old @holder(), @addressee.home) is some(friend) {
    @handovers == old @handovers + [friend]
  }

  // It goes to someone whom the holder knows, and the holder knows nobody who lives closer.
  spec book = network.books[old @holder().id]
  claim if result {
    any friend in book { friend.who == @holder() }
  }

  claim every friend in book {
    gap(@holder().home, @addressee.home) <= gap(friend.who.home, @addressee.home)
  }

  claim @has_label_of(old self)

  friend = network.next_holder(@holder(), @addressee.home) else return false
  @handovers.push(friend)
  true
}

// A coconut can't go round in circles, since it never comes back to a porch that it has left.
pub proof fn never_comes_back(coconut: Coconut, earlier: Int, later: Int) {
  require 0 <= earlier < later <= coconut.handovers.size
  claim coconut.holder_after(earlier).home != coconut.holder_after(later).home
}
