// A breadth-first search of the network, as it has stood since some edition.
import ./islanders { IslanderId, population }
import ./network { Network, has_known }

// How the search reached an islander.
pub data Mark { steps: Size, previous: IslanderId }

pub spec fn is_within(mark: Mark?, steps: Int) -> Bool {
  mark is some(found) and found.steps <= steps
}

// Whether each of this islander's friends is marked, as at most one step farther.
pub spec fn is_explored(network: Network, edition: Int, marks: [Mark?], id: IslanderId) -> Bool {
  if marks[id] is some(mark) {
    every friend in network.books[id] {
      friend.since > edition or is_within(marks[friend.who.id], mark.steps + 1)
    }
  } else {
    true
  }
}

// Whether this islander's mark names a friend who is nearer the start.
pub spec fn leads_back(network: Network, edition: Int, marks: [Mark?], id: IslanderId) -> Bool {
  if marks[id] is some(mark) {
    has_known(network, edition, mark.previous, id)
      and is_within(marks[mark.previous], mark.steps - 1)
  } else {
    true
  }
}

// Marks everyone who can be reached, by id.
pub fn marks_from(network: Network, edition: Int, from: IslanderId) -> List<Mark?> {
  claim result.size == population and is_within(result[from], 0)
  claim every id: IslanderId { is_explored(network, edition, result, id) }
  claim every id: IslanderId { id == from or leads_back(network, edition, result, id) }

  var marks: List<Mark?> = List.filled(population, none), queue: List<IslanderId> = [from], done = 0
  marks[from] = Mark { steps: 0, previous: from }
  while done < queue.size {
    // Anyone who hasn't been explored is still in the queue, so an empty queue ends the search.
    invariant every id: IslanderId {
      is_explored(network, edition, marks, id) or any k in done..queue.size { queue[k] == id }
    }

    explore(network, edition, queue[done], edit marks, edit queue)
    done += 1
  }

  marks
}

// Marks and queues each of this islander's friends to whom there's no way as short already.
fn explore(
  network: Network,
  edition: Int,
  at: IslanderId,
  edit marks: List<Mark?>,
  edit queue: List<IslanderId>,
) {
  require marks.size == population
  claim marks.size == population and queue.starts_with(old queue)
  claim is_explored(network, edition, marks, at)
  claim every id: IslanderId {
    if (old marks)[id] is some(was) { is_within(marks[id], was.steps) }
  }

  claim every id: IslanderId {
    marks[id] == (old marks)[id]
      or (leads_back(network, edition, marks, id)
        and any k in (old queue).size..queue.size { queue[k] == id })
  }

  here = marks[at] else panic("everyone in the queue is marked")
  for friend in network.books[at] {
    invariant marks.size == population and queue.starts_with(old queue) and marks[at] == here

    if friend.since > edition { continue }
    if marks[friend.who.id] is some(known) and known.steps <= here.steps + 1 { continue }
    marks[friend.who.id] = Mark { steps: here.steps + 1, previous: at }
    queue.push(friend.who.id)
  }
}
