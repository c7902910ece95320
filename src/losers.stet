// Finds the groups that lose a mount when a tree is unmounted, and tells which of them any other
// mount receives from. There may be too many of both to visit, so this goes by the groups' names.
//
// The examples go on from the one in src/unmounting.stet.
import ./budget { Budget }
import ./histories { Gain, History }
import ./lineage { GroupId, Lineage, PastMake, Stamp }
import ./losses { LossId, Losses }
import ./names { Name, Names, Standing, own_label, own_name }
import ./trees { Edge, Node, NodeId, Place, Shape, Spot, Trees }

// What a mount receives, as the losses under the names of its own group and of those upstream.
// Each gain is sorted, and leaves out the names that lead to no loss. Only a make that takes the
// mount from its master takes them away.
//
// /b hears the loss of /m under "group 1", and /c hears that of /k under "group 1, 5". /b/m heard
// that too until the make 7, so it has no candidate at /k.
pub type Heard = History<List<LossId>>

pub fn size_of(heard: Heard) -> Int { heard.gains.sum(gain => gain.value.size) }

// The bytes that it takes to keep. Each caller adds a fixed charge, which covers the first gain's
// list and span.
pub fn bytes_of(heard: Heard) -> Int {
  4 * size_of(heard) + 56 * max(heard.gains.size - 1, 0) + heard.aim_bytes()
}

// What's lost under each posted group and each make that a name starts with.
data Gathered { by_group: Map<GroupId, LossId> = Map(), by_make: Map<Stamp, LossId> = Map() }

pub type Losers {
  losses: Losses,
  is_lost: List<Bool>,  // For each place, whether any group loses a mount there.

  // For each posted group, the nearest one at or upstream of it whose name leads to a loss.
  nearest: List<GroupId?>,
  gathered: Gathered,
  makes: List<PastMake>,  // Those that change what a mount hears of these losses.
  by_source: Map<Stamp, Heard> = Map(),
}

// `named` has been taken off `parent`. Returns none if no group loses anything.
pub fn find(
  edit trees: Trees,
  lineage: Lineage,
  edit names: Names,
  named: Spot,
  parent: Spot,
  edit budget: Budget,
) -> Losers? {
  var search = Search { losses: Losses() }
  if own_name(names.at(lineage, parent.address, edit budget)) is some(name) {
    place = trees.place(parent.folder, edit budget)
    search.enter(name, search.losses.add([place], [], edit budget))
  }

  top = Stop { node: named.node, is_covered: false }
  standing = names.at(lineage, named.address, edit budget)
  _ = search.visit(trees, lineage, edit names, top, standing, edit budget)
  gathered = search.gather(names, edit budget)
  if gathered.by_group.is_empty() and gathered.by_make.is_empty() { return none }

  budget.spend(work: 8 * lineage.groups.size + trees.places.size / 8)
  var is_lost = List.filled(trees.places.size, false), nearest = List<GroupId?>()
  for loss in search.losses.all {
    for place in loss.places { is_lost[Int(place)] = true }
  }

  for id: GroupId, group in lineage.groups {
    if group.origin is :born(_) { break }  // Those come after all that were posted.
    upstream = if group.master is some(master) { nearest[Int(master)] } else { none }
    nearest.push(if gathered.by_group.has(id) { id } else { upstream })
  }

  budget.spend(work: lineage.makes.sum(make => 30 + make.target.size))
  makes = lineage.makes.filter(make => match make.kind.change {
    :shared => gathered.by_make.has(make.stamp)
    :slave => false
    :private | :unbindable => true
  })

  Losers { losses: search.losses, is_lost, nearest, gathered, makes }
}

pub fn Losers.is_lost_anywhere(self, place: Place) -> Bool { @is_lost[Int(place)] }

// Whether a mount that hears this has a candidate at `place`, if anything is mounted there.
pub fn Losers.is_lost_to(self, heard: Heard, place: Place) -> Bool {
  @is_lost_anywhere(place)
    and heard.gains.any(
      gain => gain.span.lasts() and gain.value.any(id => @losses.all[id].has(place))
    )
}

// What the mount that was at `address` just before the step `end` hears.
pub fn Losers.at(
  edit self,
  lineage: Lineage,
  address: [Stamp],
  end: Stamp,
  edit budget: Budget,
) -> Heard {
  var heard = @of_source(lineage, 0, edit budget)
  heard.aim_at(@makes[..@makes.partition_point(make => make.stamp < end)], edit budget)
  @arrive(lineage, edit heard, edit budget)
  for stamp in address { heard = @across(lineage, heard, stamp, edit budget) }
  heard
}

// What the child at the edge `stamp` hears. That's all that its source did, and the groups that
// were made for it under those that its parent heard, less what makes have taken away since.
pub fn Losers.across(
  edit self,
  lineage: Lineage,
  parent: Heard,
  stamp: Stamp,
  edit budget: Budget,
) -> Heard {
  // allow(may-not-terminate): a step's source only has earlier stamps.
  var heard = if parent.cut > stamp {
    Heard { cut: parent.cut }
  } else {
    @of_source(lineage, stamp, edit budget)
  }

  budget.spend(work: 10 + 10 * size_of(parent))
  heard.follow(lineage, parent.aims, stamp, edit budget)
  for gain in parent.gains {
    span = heard.span_across(gain.span, stamp) else continue
    for id in gain.value {
      next = @losses.all[id].after(stamp) else continue
      if heard.gains.last()?.span != span { heard.gains.push(Gain { value: [], span }) }
      heard.gains[heard.gains.size - 1].value.push(next)
    }
  }

  for edit gain in heard.gains {
    gain.value.sort_by_int(id => Int(id))
    gain.value.dedup()
  }

  @arrive(lineage, edit heard, edit budget)
  heard
}

fn Losers.arrive(self, lineage: Lineage, edit heard: Heard, edit budget: Budget) {
  heard.arrive(lineage, edit budget, (make, _) => [@gathered.by_make[make]])
}

// What a posted row hears, or the mount that a step copied or moved.
pub fn Losers.of_source(edit self, lineage: Lineage, stamp: Stamp, edit budget: Budget) -> Heard {
  if lineage.posted.get(stamp) is some(tie) {
    var ids = List<LossId>(), upstream = tie.hears()
    while upstream is some(own) and @nearest[Int(own)] is some(group) {
      budget.spend(work: 10)
      ids.push(@gathered.by_group[group])
      upstream = lineage.groups[group].master
    }

    return if ids.is_empty() { Heard {} } else { Heard { gains: [Gain { value: ids }] } }
  }

  if not @by_source.has(stamp) {
    heard = @at(lineage, lineage.attachments[stamp].source, stamp, edit budget)
    budget.spend(scratch: 64 + bytes_of(heard))
    @by_source[stamp] = heard
  }

  budget.spend(work: 10 + bytes_of(@by_source[stamp]))
  @by_source[stamp]
}

// `is_covered` means that another edge is above the node's stack.
data Stop { node: NodeId, is_covered: Bool }

// Where one of the stop's edges leads.
fn Stop.next(self, shape: Shape, at: Int) -> Stop {
  Edge { place, node, .. } = shape.edges[at]
  Stop {
    node,
    is_covered: shape.edges.get(at + 1)?.place == place or (@is_covered and place == shape.root),
  }
}

// The places at which something is mounted directly on this stop's mount.
fn Stop.places(self, shape: Shape) -> List<Place> {
  if shape.presence is :unmounted { return [] }

  var places = shape.edges.map(edge => edge.place)
  if @is_covered { places.push(shape.root) }
  places
}

// A walk of the unmounted tree.
type Search {
  losses: Losses,
  entered: Map<Name, List<LossId>> = Map(),
  done: Map<(Stop, Standing), List<LossId?>> = Map(),
}

fn Search.enter(edit self, name: Name, loss: LossId) { @entered.get_or_insert(name, []).push(loss) }

// Finds what's lost under each of the stop's labels. If its name is spelled out, that's entered.
// Otherwise it's returned, at the label's position, for the parent to put under its own name.
fn Search.visit(
  edit self,
  trees: Trees,
  lineage: Lineage,
  edit names: Names,
  stop: Stop,
  take standing: Standing,
  edit budget: Budget,
) -> List<LossId?> {
  Node { shape, latest, has_hearer, .. } = trees.nodes[stop.node]
  is_all_private = not standing.may_gain() and not has_hearer and lineage.is_row(latest)
  if is_all_private { return [] }

  standing.limit_to(latest)
  if @done.get((stop, standing)) is some(known) { return known }

  labels = standing.gains
  budget.spend(
    work: 100 + 4 * shape.edges.size,
    scratch: 128 + 32 * labels.size + standing.aim_bytes(),
  )
  var branches = List.filled(labels.size, List<(Stamp, LossId)>())
  for at, edge in shape.edges {
    next = stop.next(shape, at)
    if trees.nodes[edge.node].shape.edges.is_empty() and not next.is_covered { continue }

    child = names.across(lineage, standing, edge.stamp, edit budget)

    // allow(may-not-terminate): a child is older than its parent, and a tree's height is limited.
    for below, loss in @visit(trees, lineage, edit names, next, child, edit budget) {
      id = loss else continue
      from = names.origin(lineage, standing, edge.stamp, child.gains[below])
      branches[from else panic("a source's names are spelled out")].push((edge.stamp, id))
    }
  }

  own = own_label(standing)
  var found = List<LossId?>.filled(labels.size, none)
  for at, label in labels {
    places = if at == own { stop.places(shape) } else { [] }
    if places.is_empty() and branches[at].is_empty() { continue }

    id = @losses.add(places, branches[at], edit budget)
    if label.value.name is some(name) { @enter(name, id) } else { found[at] = id }
  }

  @done[(stop, standing)] = found
  found
}

// Puts all that was entered under the posted groups and makes that its names start with.
fn Search.gather(edit self, names: Names, edit budget: Budget) -> Gathered {
  var stems = Set<Name>()
  for name, _ in @entered {
    var stem = name
    while not stems.has(stem) {
      stems.add(stem)
      if names.spellings[stem] is :extended(above, _) { stem = above }
    }
  }

  var found = Gathered {}
  for name in stems.keys().sorted_by(stem => -Int(stem)) {
    budget.spend(work: 100)
    id = @losses.union(@entered[name], edit budget)
    match names.spellings[name] {
      :posted(group) => found.by_group[group] = id
      :make(stamp) => found.by_make[stamp] = id
      :extended(above, stamp) => @enter(above, @losses.add([], [(stamp, id)], edit budget))
    }
  }

  found
}
