// Where the lists of a branch part ways, and how many corners go each way.

import ./growing_tree { ListId, Node, empty_list, is_branch }

// What's known of a list. Its children are the lists that have one more pharmacy.
pub data Fork {
  // How many corners have a list that begins with this one.
  weight: u32 = 0,
  // How many lists, and beginnings of them, begin with it.
  size: u32 = 1,
  heaviest_child: ListId = empty_list,
  // The other children are chained from here, by `sibling`.
  other_child: ListId = empty_list,
  sibling: ListId = empty_list,
  is_used: Bool = false,
  others: ProofOnly<List<ListId>> = proof_only([]),
}

pub spec fn is_child(nodes: [Node], child: Int, parent: Int) -> Bool {
  0 < child <= nodes.size and nodes[child - 1].parent == parent
}

// Whether a list's fork leads to each of its children just once, of those after the list `after`.
pub spec fn has_children(forks: [Fork], nodes: [Node], list: Int, after: Int) -> Bool {
  fork = forks.get(list) else return false
  (heaviest, others) = (fork.heaviest_child, fork.others)
  (if heaviest == empty_list {
    others.is_empty()
  } else {
    heaviest > after and is_child(nodes, heaviest, list)
  })
    and fork.other_child == (others.get(0) else empty_list)
    and (every at, child in others {
      is_child(nodes, child, list)
        and child > after
        and child != heaviest
        and forks.get(child)?.sibling == (others.get(at + 1) else empty_list)
        and every earlier in 0..at { others[earlier] != child }
    })
    and every child: ListId {
      if child > after and is_child(nodes, child, list) { child == heaviest or others.has(child) }
    }
}

spec fn are_forks_after(forks: [Fork], nodes: [Node], after: Int) -> Bool {
  forks.size == nodes.size + 1
    and every list in 0..forks.size { has_children(forks, nodes, list, after) }
}

pub spec fn are_forks(forks: [Fork], nodes: [Node]) -> Bool { are_forks_after(forks, nodes, 0) }

// Works out a fork for each list, by its id.
pub fn weigh(edit forks: List<Fork>, nodes: [Node], corner_lists: [ListId]) {
  proved require is_branch(nodes) and corner_lists.size <= u32.max_value()
  proved require every list in corner_lists { list <= nodes.size }
  claim never panics
  claim terminates
  claim are_forks(forks, nodes) and every list in corner_lists { forks[list].is_used }

  forks.clear()
  forks.grow_to(nodes.size + 1, Fork {})
  count_corners(edit forks, corner_lists)
  prove forks.sum(fork => fork.size) == forks.size
  for at, node in reverse nodes {
    invariant are_forks_after(forks, nodes, at)
      and every list in corner_lists { forks[list].is_used }
    invariant forks[..at + 1].sum(fork => fork.weight) == corner_lists.size
    invariant forks[..at + 1].sum(fork => fork.size) == forks.size

    spec before = forks
    child = ListId(at + 1)
    prove forks[node.parent].weight <= forks[..at + 1].sum(fork => fork.weight)
    prove forks[node.parent].size <= forks[..at + 1].sum(fork => fork.size)
    forks[node.parent].weight += forks[child].weight
    forks[node.parent].size += forks[child].size
    prove forks[..at + 1] == before[..at + 1].with_item_at(node.parent, forks[node.parent])
    prove forks[..at + 1].sum(fork => fork.weight) == corner_lists.size
    prove forks[..at + 1].sum(fork => fork.size) == forks.size
    spec weighed = forks
    adopt(edit forks, nodes, child)
    prove forks[..at + 1].map(fork => fork.weight) == weighed[..at + 1].map(fork => fork.weight)
    prove forks[..at + 1].map(fork => fork.size) == weighed[..at + 1].map(fork => fork.size)
  }
}

inline fn count_corners(edit forks: [Fork], corner_lists: [ListId]) {
  proved require corner_lists.size <= u32.max_value()
    and every list in corner_lists { list < forks.size }
  proved require every fork in forks { fork.weight == 0 }
  claim forks.sum(fork => fork.weight) == corner_lists.size
  claim every list in corner_lists { forks[list].is_used }
  claim every list, fork in forks {
    fork == Fork { ..(old forks)[list], weight: fork.weight, is_used: fork.is_used }
  }

  for done, list in corner_lists {
    invariant forks.sum(fork => fork.weight) == done

    forks[list].weight += 1
    forks[list].is_used = true
  }
}

// Makes a list its parent's heaviest child, or else one of the others.
inline fn adopt(edit forks: [Fork], nodes: [Node], list: ListId) {
  proved require is_branch(nodes) and 0 < list <= nodes.size and are_forks_after(forks, nodes, list)
  claim are_forks_after(forks, nodes, list - 1)
  claim every at, fork in old forks {
    (forks[at].weight, forks[at].size, forks[at].is_used) == (fork.weight, fork.size, fork.is_used)
  }

  Node { parent, last } = nodes[list - 1]
  prove has_children(forks, nodes, parent, list)
  rival = forks[parent].heaviest_child
  if rival == empty_list {
    forks[parent].heaviest_child = list
    return
  }

  var child = list
  if (forks[list].weight, nodes[rival - 1].last) > (forks[rival].weight, last) {
    forks[parent].heaviest_child = list
    child = rival
  }

  forks[child].sibling = forks[parent].other_child
  forks[parent].other_child = child
  forks[parent].others = proof_only([child] + forks[parent].others)
  prove has_children(forks, nodes, parent, list - 1)
  prove every other in 0..forks.size {
    if other != parent { has_children(forks, nodes, other, list - 1) }
  }
}
