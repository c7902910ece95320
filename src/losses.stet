// Sets of peer groups, each with the places where it loses a mount. A set is kept by its groups'
// names (src/names.stet), and shares its equal parts, so it can hold any number of them.
import ./budget { Budget }
import ./lineage { Stamp }
import ./trees { Place }

pub type LossId = index of Losses.all

// What's lost by the group of one name, and by those whose names go on from it. Both are sorted. In
// src/unmounting.stet's example, group 1's has the place /m, and at 5 leads to one with /k.
pub data Loss { places: List<Place>, next: List<(Stamp, LossId)> }

pub type Losses {
  pub readonly all: List<Loss> = [],
  ids: Map<Loss, LossId> = Map(),
  unions: Map<List<LossId>, LossId> = Map(),
}

pub fn Losses.new() -> Losses { Losses {} }

// The lists may be in any order, and have repeats.
pub fn Losses.add(
  edit self,
  take places: List<Place>,
  take branches: List<(Stamp, LossId)>,
  edit budget: Budget,
) -> LossId {
  budget.spend(work: 100 + 10 * places.size + 30 * branches.size)
  places.sort_by_int(place => Int(place))
  places.dedup()
  branches.sort_by_int(((stamp, _)) => Int(stamp))

  var next = List<(Stamp, LossId)>()
  for same in branches.chunks_by(((stamp, _)) => stamp) {
    // allow(may-not-terminate): a loss is older than those that lead to it.
    next.push((same[0].0, @union(same.map(((_, id)) => id), edit budget)))
  }

  loss = Loss { places, next }
  if @ids.get(loss) is some(known) { return known }

  budget.spend(scratch: 192 + 8 * loss.places.size + 16 * loss.next.size)
  id = LossId(@all.size)
  @all.push(loss)
  @ids[loss] = id
  id
}

pub fn Losses.union(edit self, take parts: List<LossId>, edit budget: Budget) -> LossId {
  parts.sort_by_int(id => Int(id))
  parts.dedup()
  if parts is [only] { return only }
  if @unions.get(parts) is some(known) { return known }

  budget.spend(scratch: 64 + 4 * parts.size)
  places = parts.flat_map(part => @all[part].places)
  id = @add(places, parts.flat_map(part => @all[part].next), edit budget)
  @unions[parts] = id
  id
}

pub fn Loss.has(self, place: Place) -> Bool {
  @places.get(@places.partition_point(other => other < place)) == place
}

// What's lost under the name that has `stamp` added to this one's.
pub fn Loss.after(self, stamp: Stamp) -> LossId? {
  (found, id) = try @next.get(@next.partition_point(((other, _)) => other < stamp))
  if found == stamp { id } else { none }
}
