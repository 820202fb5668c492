// What one islander knows, and the one choice that they make with it.
import ./islanders { Islander, Place, gap }

// How far a tie reaches. Neighbors come with the land, and the other three are friendships.
pub type Reach = neighbor | short | middling | enormous

// An entry in an islander's address book. `since` is the network's edition when the tie was made.
pub data Friend { who: Islander, reach: Reach, since: Int }

pub const longest_short = 1_500
pub const longest_middling = 5_000

pub fn reach_between(a: Place, b: Place) -> Reach {
  claim result != :neighbor

  if gap(a, b) <= longest_short * longest_short { return :short }
  if gap(a, b) <= longest_middling * longest_middling { :middling } else { :enormous }
}

// Whom someone who lives `here` gives a coconut to. It's given their own address book and nothing
// else, so the choice can't depend on anyone else's ties.
pub fn closest_friend(here: Place, friends: [Friend], address: Place) -> Friend? {
  claim (result is none)
    == every friend in friends { gap(friend.who.home, address) >= gap(here, address) }
  claim if result is some(chosen) {
    friends.has(chosen)
      and gap(chosen.who.home, address) < gap(here, address)
      and every friend in friends {
        gap(chosen.who.home, address) <= gap(friend.who.home, address)
      }
  }

  closest = try friends.min_by(friend => gap(friend.who.home, address))
  if gap(closest.who.home, address) < gap(here, address) { closest } else { none }
}
