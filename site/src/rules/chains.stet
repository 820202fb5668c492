// The shortest chain between two islanders. Finding it takes a map of everyone's ties, which no
// islander has, so it's only ever shown to the students.
import ./islanders { IslanderId, Place, gap, population }
import ./network { Network, has_known }
import ./search { Mark, Rule, is_explored, is_within }

pub spec fn is_chain(
  network: Network,
  edition: Int,
  chain: [IslanderId],
  from: IslanderId,
  to: IslanderId,
) -> Bool {
  chain.size > 0
    and chain[0] == from
    and chain[chain.size - 1] == to
    and every k in 1..chain.size { has_known(network, edition, chain[k - 1], chain[k]) }
}

// Whether each step ends strictly closer to the address.
pub spec fn gets_closer(network: Network, chain: [IslanderId], address: Place) -> Bool {
  every k in 1..chain.size {
    gap(network.homes[chain[k]], address) < gap(network.homes[chain[k - 1]], address)
  }
}

// Everyone on a shortest chain, with both its ends. Ties made after `edition` don't count.
pub fn shortest_chain(
  network: Network,
  edition: Int,
  from: IslanderId,
  to: IslanderId,
) -> List<IslanderId>? {
  claim if result is some(found) { is_chain(network, edition, found, from, to) }
  claim every other: List<IslanderId> {
    if is_chain(network, edition, other, from, to) {
      result is some(found) and found.size <= other.size
    }
  }

  // Of several that are equally short, it's one that gets closer at every step, if any does.
  claim every other: List<IslanderId> {
    if is_chain(network, edition, other, from, to)
        and gets_closer(network, other, network.homes[to]) {
      result is some(found)
        and (found.size < other.size or gets_closer(network, found, network.homes[to]))
    }
  }

  shortest = try shortest_by(network, Rule { edition }, from, to)
  homeward = Rule { edition, toward: network.homes[to] }
  prove every other: List<IslanderId> {
    obeys(network, homeward, other, from, to)
      == (is_chain(network, edition, other, from, to)
        and gets_closer(network, other, network.homes[to]))
  }

  steady = shortest_by(network, homeward, from, to)
  if steady is some(chain) and chain.size == shortest.size { chain } else { shortest }
}

spec fn obeys(
  network: Network,
  rule: Rule,
  chain: [IslanderId],
  from: IslanderId,
  to: IslanderId,
) -> Bool {
  chain.size > 0
    and chain[0] == from
    and chain[chain.size - 1] == to
    and every k in 1..chain.size { rule.allows(network, chain[k - 1], chain[k]) }
}

fn shortest_by(
  network: Network,
  rule: Rule,
  from: IslanderId,
  to: IslanderId,
) -> List<IslanderId>? {
  claim if result is some(found) { obeys(network, rule, found, from, to) }
  claim every other: List<IslanderId> {
    if obeys(network, rule, other, from, to) { result is some(found) and found.size <= other.size }
  }

  marks = search.marks_from(network, rule, from)
  prove every other: List<IslanderId> {
    if obeys(network, rule, other, from, to) { is_within(marks[to], other.size - 1) }
  } by {
    no_chain_beats(network, rule, marks, other, other.size - 1)
  }

  if marks[to] is none { return none }
  var backward: List<IslanderId> = [to], at = to
  while at != from {
    invariant backward.size > 0 and backward[0] == to and backward[backward.size - 1] == at
    invariant every k in 1..backward.size { rule.allows(network, backward[k], backward[k - 1]) }

    invariant marks[to] is some(end) and is_within(marks[at], end.steps + 1 - backward.size)

    at = marks[at]?.previous else panic("each mark leads back to another")
    backward.push(at)
  }

  backward.reversed()
}

// Once everyone has been explored, the islander at a chain's kth step has a mark of at most k.
proof fn no_chain_beats(network: Network, rule: Rule, marks: [Mark?], chain: [IslanderId], k: Int) {
  require marks.size == population and 0 <= k < chain.size and is_within(marks[chain[0]], 0)
  require every id: IslanderId { is_explored(network, rule, marks, id) }
  require every j in 1..chain.size { rule.allows(network, chain[j - 1], chain[j]) }
  claim is_within(marks[chain[k]], k)

  if k > 0 { no_chain_beats(network, rule, marks, chain, k - 1) }
}
