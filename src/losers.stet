// Finds the groups that lose a mount when a tree is unmounted. The tree may have too many mounts to
// ask about them all, so this only looks at the places that it has been asked about.
import ./budget { Budget }
import ./lineage { Address, GroupId, Key, Lineage }
import ./trees { Edge, NodeId, Place, Shape, Spot, Trees }

pub type Losers { asked: Set<Place> = Set(), found: Set<(Place, GroupId)> = Set() }

pub fn Losers.new() -> Losers { Losers {} }

// Whether these mounts receive from a group that has been found to lose a mount at `place`.
pub fn Losers.ask(
  edit self,
  lineage: Lineage,
  shape: Shape,
  place: Place,
  edit budget: Budget,
) -> Bool {
  budget.spend(work: 20)
  @asked.add(place)
  var upstream = shape.hears
  while not @found.is_empty() and upstream is some(group) {
    budget.spend(work: 10)
    if @found.has((place, group)) { return true }
    upstream = lineage.groups[group].master
  }

  false
}

// Finds the groups of `tree` that have a mount at a place that was asked about, and returns them.
// `ask` only knows of a group once the trees tell it apart.
pub fn Losers.find(
  edit self,
  trees: Trees,
  edit lineage: Lineage,
  tree: Spot,
  edit budget: Budget,
) -> List<GroupId> {
  if @asked.is_empty() { return [] }

  var search = Search { asked: copy @asked, address: tree.address }
  search.visit(trees, edit lineage, Stop { node: tree.node, is_covered: false }, edit budget)
  @found = search.found
  @found.map(((_, group)) => group)
}

// `is_covered` means that another edge is above the node's stack.
data Stop { node: NodeId, is_covered: Bool }

// Where one of the stop's edges leads.
fn Stop.next(self, shape: Shape, at: Int) -> Stop {
  Edge { place, node, .. } = shape.edges[at]
  Stop {
    node,
    is_covered: shape.edges.get(at + 1)?.place == place or (@is_covered and place == shape.root),
  }
}

type Search {
  asked: Set<Place>,
  address: Address,  // Of the mount that's being visited.
  found: Set<(Place, GroupId)> = Set(),
  seen: Set<(Stop, GroupId)> = Set(),
  leads: Map<Stop, Bool> = Map(),
  tied: Map<(NodeId, Key), Bool> = Map(),
}

fn Search.visit(edit self, trees: Trees, edit lineage: Lineage, stop: Stop, edit budget: Budget) {
  if not @leads_to_place(trees, stop, edit budget) { return }

  shape = trees.nodes[stop.node].shape
  budget.spend(work: 50 + 20 * shape.edges.size)

  // If a peer with the same node has been visited, what's tied to its mounts adds nothing.
  var peer_since: Key? = none
  if trees.group_of(stop.node, @address, edit lineage, edit budget) is some(group) {
    if @seen.has((stop, group)) { peer_since = lineage.born(group) }
    @seen.add((stop, group))
    for place in @places_on(shape, stop) {
      budget.spend(memory: 32)
      @found.add((place, group))
    }
  }

  for at, edge in shape.edges {
    if peer_since is some(since) and @is_tied(trees, lineage, edge, since, edit budget) { continue }

    @address.push(edge.key)

    // allow(may-not-terminate): a child is older than its parent, and a tree's height is limited.
    @visit(trees, edit lineage, stop.next(shape, at), edit budget)
    _ = @address.pop()
  }
}

// The places that were asked about, at which something is mounted directly on this stop's mount.
fn Search.places_on(self, shape: Shape, stop: Stop) -> List<Place> {
  if shape.presence is :unmounted { return [] }

  var places = shape.edges.map(edge => edge.place)
  if stop.is_covered { places.push(shape.root) }
  places.filter(place => @asked.has(place))
}

fn Search.leads_to_place(edit self, trees: Trees, stop: Stop, edit budget: Budget) -> Bool {
  if @leads.get(stop) is some(known) { return known }

  shape = trees.nodes[stop.node].shape
  budget.spend(work: 50 + 20 * shape.edges.size)
  var leads = not @places_on(shape, stop).is_empty()
  for at in 0..shape.edges.size {
    // allow(may-not-terminate): a child is older than its parent, and a tree's height is limited.
    leads = leads or @leads_to_place(trees, stop.next(shape, at), edit budget)
  }

  @leads[stop] = leads
  leads
}

// Whether all that `edge` leads to stays tied, on two mounts that have been since the step `since`.
fn Search.is_tied(
  edit self,
  trees: Trees,
  lineage: Lineage,
  edge: Edge,
  since: Key,
  edit budget: Budget,
) -> Bool {
  if not lineage.stays_tied(since, edge.key) { return false }

  latest = max(since, edge.key)
  if @tied.get((edge.node, latest)) is some(known) { return known }

  edges = trees.nodes[edge.node].shape.edges
  budget.spend(work: 50 + 20 * edges.size, memory: 32)
  var is_tied = true
  for inner in edges {
    // allow(may-not-terminate): a child is older than its parent, and a tree's height is limited.
    is_tied = is_tied and @is_tied(trees, lineage, inner, latest, edit budget)
  }

  @tied[(edge.node, latest)] = is_tied
  is_tied
}
