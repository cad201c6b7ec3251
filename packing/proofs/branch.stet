// What holds while a branch is being laid out.

part of branch

spec fn Layout.knows(self, nodes: [Node]) -> Bool {
  is_branch(nodes) and are_known(nodes, @pharmacy_count()) and are_forks(@forks, nodes)
}

// Whether a list's place is right, if a corner has that list.
spec fn Layout.has_place(self, nodes: [Node], list: Int) -> Bool {
  0 <= list < min(@forks.size, @places.size)
    and if @forks[list].is_used { has_list(@writer.atlas, @places[list], list_of(nodes, list)) }
}

// Whether a list's parent has been written, and it hasn't.
spec fn is_due(nodes: [Node], is_done: [Bool], list: Int) -> Bool {
  0 < list <= nodes.size
    and is_done.get(list) == false
    and is_done.get(nodes[list - 1].parent) == true
}

spec fn can_begin(waiting: Waiting, nodes: [Node], atlas: Atlas) -> Bool {
  0 < waiting.list <= nodes.size
    and leads_to(atlas, waiting.link, list_of(nodes, nodes[waiting.list - 1].parent))
}

spec fn Layout.is_under_way(self, nodes: [Node]) -> Bool {
  @knows(nodes)
    and @places.size >= @forks.size
    and @is_done.size == @forks.size
    and @is_done[empty_list]
    and (every list in 1..@forks.size {
      if @is_done[list] { @is_done[nodes[list - 1].parent] and @has_place(nodes, list) }
    })
    and (every each in @waiting { can_begin(each, nodes, @writer.atlas) })
    and every each in @small { can_begin(each, nodes, @writer.atlas) }
}

spec fn times_in(queue: [Waiting], list: Int) -> Int { queue.count(each => each.list == list) }

// Whether each list that's due is the one in hand, or else is in a queue just once.
spec fn Layout.has_queued(self, nodes: [Node], in_hand: ListId) -> Bool {
  in_hand <= nodes.size and every list in 1..nodes.size + 1 {
    times_in(@waiting, list) + times_in(@small, list) + Int(list == in_hand)
      == Int(is_due(nodes, @is_done, list))
  }
}

// Whether each list in `way` is the heaviest child of the one before, and adds one of these ranks.
spec fn is_way(way: [ListId], ranks: [Rank], forks: [Fork], nodes: [Node]) -> Bool {
  way.size == ranks.size + 1
    and forks.size == nodes.size + 1
    and 0 < way[0] <= nodes.size
    and every step, rank in ranks {
      0 < way[step] <= nodes.size
        and rank == nodes[way[step] - 1].last
        and way[step + 1] == forks[way[step]].heaviest_child
        and (way[step + 1] == empty_list or is_child(nodes, way[step + 1], way[step]))
        and list_of(nodes, way[step])
          == list_of(nodes, nodes[way[0] - 1].parent) + ranks[..step + 1]
    }
}

// Writing more records spoils nothing.
proof fn Layout.stays_under_way(self, before: Layout, nodes: [Node]) {
  require before.is_under_way(nodes), zone.has_all(@writer.atlas, before.writer.atlas, 0)
  require @pharmacy_count() == before.pharmacy_count(),
    @forks == before.forks,
    @places == before.places
  require @waiting == before.waiting, @small == before.small, @is_done == before.is_done
  claim @is_under_way(nodes)
}

spec fn are_homes(
  homes: [Home],
  branch_nodes: [List<Node>],
  nodes: [Node],
  pharmacy_count: Rank,
) -> Bool {
  branch_nodes.size == pharmacy_count
    and homes.get(empty_list) == Home { first: pharmacy_count, id: empty_list }
    and (every first, own in branch_nodes {
      is_branch(own)
        and are_known(own, pharmacy_count)
        and own.size < homes.size
        and (own.is_empty() or own[0].last == first)
    })
    and every list in 1..homes.size {
      Home { first, id } = homes[list]
      first < pharmacy_count
        and 0 < id <= branch_nodes[first].size
        and list_of(branch_nodes[first], id) == list_of(nodes, list)
        and list_of(nodes, list).get(0) == first
    }
}
