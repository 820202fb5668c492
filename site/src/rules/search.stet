// A breadth-first search of the network.
import ./islanders { IslanderId, Place, gap, population }
import ./network { Network, has_known }

// A step has to go along a tie that has lasted since `edition`, and get closer to `toward`, if any.
pub data Rule { edition: Int, toward: Place? = none }

pub fn Rule.allows_heading(self, network: Network, a: IslanderId, b: IslanderId) -> Bool {
  address = @toward else return true
  gap(network.homes[b], address) < gap(network.homes[a], address)
}

pub spec fn Rule.allows(self, network: Network, a: IslanderId, b: IslanderId) -> Bool {
  has_known(network, @edition, a, b) and @allows_heading(network, a, b)
}

// How the search reached an islander.
pub data Mark { steps: Size, previous: IslanderId }

pub spec fn is_within(mark: Mark?, steps: Int) -> Bool {
  mark is some(found) and found.steps <= steps
}

// Whether each friend whom this islander may step to is marked, as at most one step farther.
pub spec fn is_explored(network: Network, rule: Rule, marks: [Mark?], id: IslanderId) -> Bool {
  if marks[id] is some(mark) {
    every friend in network.books[id] {
      friend.since > rule.edition
        or not rule.allows_heading(network, id, friend.who.id)
        or is_within(marks[friend.who.id], mark.steps + 1)
    }
  } else {
    true
  }
}

// Whether this islander's mark names a friend who is nearer the start.
pub spec fn leads_back(network: Network, rule: Rule, marks: [Mark?], id: IslanderId) -> Bool {
  if marks[id] is some(mark) {
    rule.allows(network, mark.previous, id) and is_within(marks[mark.previous], mark.steps - 1)
  } else {
    true
  }
}

// Marks everyone who can be reached, by id.
pub fn marks_from(network: Network, rule: Rule, from: IslanderId) -> List<Mark?> {
  claim result.size == population and is_within(result[from], 0)
  claim every id: IslanderId { is_explored(network, rule, result, id) }
  claim every id: IslanderId { id == from or leads_back(network, rule, result, id) }

  var marks: List<Mark?> = List.filled(population, none), queue: List<IslanderId> = [from], done = 0
  marks[from] = Mark { steps: 0, previous: from }
  while done < queue.size {
    // Anyone who hasn't been explored is still in the queue, so an empty queue ends the search.
    invariant every id: IslanderId {
      is_explored(network, rule, marks, id) or any k in done..queue.size { queue[k] == id }
    }

    explore(network, rule, queue[done], edit marks, edit queue)
    done += 1
  }

  marks
}

// Marks and queues each of this islander's friends to whom there's no way as short already.
fn explore(
  network: Network,
  rule: Rule,
  at: IslanderId,
  edit marks: List<Mark?>,
  edit queue: List<IslanderId>,
) {
  require marks.size == population
  claim marks.size == population and queue.starts_with(old queue)
  claim is_explored(network, rule, marks, at)
  claim every id: IslanderId {
    if (old marks)[id] is some(was) { is_within(marks[id], was.steps) }
  }

  claim every id: IslanderId {
    marks[id] == (old marks)[id]
      or (leads_back(network, rule, marks, id)
        and any k in (old queue).size..queue.size { queue[k] == id })
  }

  here = marks[at] else panic("everyone in the queue is marked")
  for friend in network.books[at] {
    invariant marks.size == population and queue.starts_with(old queue) and marks[at] == here

    if friend.since > rule.edition or not rule.allows_heading(network, at, friend.who.id) {
      continue
    }

    if marks[friend.who.id] is some(known) and known.steps <= here.steps + 1 { continue }
    marks[friend.who.id] = Mark { steps: here.steps + 1, previous: at }
    queue.push(friend.who.id)
  }
}
