// Union-find with distances. Each node is a run of bytes, and each set is an area of storage.
//
// The caller chooses which root survives a merge, so that a root can be the start of its area.
// That rules out union by size, but path halving alone takes O(log n) amortized steps a call.

// A node starts `offset` bytes after the start of `root`.
pub data Place { root: Size, offset: Int }

data Link { parent: Size, distance: Int }

// What `find` would answer. Only proofs keep it. `depth` is the node's depth if no path were ever
// shortened, and shows that the links have no cycle.
pub spec data TruePlace { root: Int, offset: Int, depth: Int }

pub type Forest { links: List<Link>, pub readonly places: ProofOnly<List<TruePlace>> }
  claim @places.size == @links.size
  claim every node, link in @links {
    link.parent < @links.size
      and @places[node].root == @places[link.parent].root
      and @places[node].offset == @places[link.parent].offset + link.distance
      and (link.parent == node or @places[link.parent].depth < @places[node].depth)
  }
  claim every node, link in @links { (link.parent == node) == (@places[node].root == node) }
  claim every node, place in @places {
    place.depth >= 0 and if place.root == node { place.offset == 0 and place.depth == 0 }
  }

// Every node starts in an area of its own.
pub fn Forest.new(node_count: Size) -> Forest {
  claim result.places.size == node_count
  claim every node, place in result.places { place.root == node }

  Forest {
    links: List.filled_by(node_count, node => Link { parent: node, distance: 0 }),
    places: proof_only(
      range_list(0, node_count).map(node => TruePlace { root: node, offset: 0, depth: 0 })
    ),
  }
}

pub fn Forest.find(edit self, node: Size) -> Place {
  proved require node < @places.size
  claim terminates
  claim @places == old @places
  claim result.root == @places[node].root and result.offset == @places[node].offset
  claim result.root < @places.size and @places[result.root].root == result.root

  var at = node, offset = 0
  while @links[at].parent != at {
    // `offset` is how far the node starts after `at`.
    invariant @places[node].offset == @places[at].offset + offset
    decreases @places[at].depth

    // Path halving: skip the parent, now and in later calls.
    above = @links[@links[at].parent]
    distance = @links[at].distance + above.distance
    @links[at] = Link { parent: above.parent, distance }
    offset += distance
    at = above.parent
  }

  Place { root: at, offset }
}

// Moves the whole area whose root is `moved` to a place in another area.
pub fn Forest.attach(edit self, moved: Size, to: Place) {
  proved require moved < @places.size and to.root < @places.size and moved != to.root
  proved require @places[moved].root == moved and @places[to.root].root == to.root
  claim @places.size == old @places.size
  claim every node, place in old @places { @places[node] == after_move(place, moved, to) }

  @links[moved] = Link { parent: to.root, distance: to.offset }
  @places = proof_only(@places.map(place => after_move(place, moved, to)))
}

pub spec fn after_move(place: TruePlace, moved: Int, to: Place) -> TruePlace {
  if place.root != moved { return place }
  TruePlace { root: to.root, offset: to.offset + place.offset, depth: place.depth + 1 }
}

test "distances add up along a long path, before and after it's shortened" {
  var forest = Forest(1000)
  for node in reverse 1..1000 { forest.attach(node, Place { root: node - 1, offset: node }) }
  for node in [999, 500, 999, 1, 0] {
    expect forest.find(node) == Place { root: 0, offset: node * (node + 1) / 2 }
  }
}
