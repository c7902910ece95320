// Lets a walk down a tree follow the makes that named each mount, or a mount that it's a copy of.
//
// A mount gains things, such as a group's name, when a step shares it, and makes take them away. A
// child gains what its parent had when it was attached, and what has come to both of them since.
//
// The examples go on from the one in src/unmounting.stet.
import ./budget { Budget }
import ./lineage { Lineage, PastMake, Stamp, end_of_script }

// When a mount had a gain. /b/m gained its group's name at 5, and has that `until` the make 7. The
// span still reaches /b/m/k, whose edge, 4, is older than that.
pub data Span {
  // Of the makes that the walk is following, just those after this stamp came after the gain. It's
  // no more exact than that, so that mounts with different pasts can share a visit.
  since: Stamp = 0,

  until: Stamp = end_of_script,  // The make that took it from this mount alone.
  is_deep: Bool = true,  // Whether the mounts that were then inside this one gained with it.
}

// Whether the child at the edge `stamp` has a part in the gain.
pub fn Span.reaches(self, stamp: Stamp) -> Bool { stamp < @until and (@is_deep or stamp > @since) }

// Whether the mount itself still has the gain.
pub fn Span.lasts(self) -> Bool { @until == end_of_script }

// One thing that a mount has gained, and when. The walk of an unmounted tree gains names
// (names.Standing), and the walk of the rest gains losses (losers.Heard).
pub data Gain<T> { value: T, span: Span = Span {} }

// A make whose target the walk is on its way to. The walk is `depth` edges down from the root, and
// the way goes on across the edge `next`. The make 7's target, /b/m, has the address [2, 5]. So its
// `next` is 2 at the root, 5 at /b, and none at /b/m, where it's carried out.
pub data Aim { make: Stamp, shares: Bool, depth: Int, next: Stamp? }

// What a walk carries from a mount to its children.
pub data History<T> {
  gains: List<Gain<T>> = [],  // Oldest first.

  // The latest step that took all gains from this mount and those that were then inside it, or 0.
  cut: Stamp = 0,

  aims: List<Aim> = [],  // The makes since then whose targets are inside it, in order.
}

// Has the root mount's history follow these makes. Call `arrive` next.
pub fn History.aim_at(edit self, makes: [PastMake], edit budget: Budget) {
  budget.spend(work: 10 * makes.size)
  for make in makes {
    shares = make.kind.change is :shared
    @aims.push(Aim { make: make.stamp, shares, depth: 0, next: make.target.first() })
  }
}

// Has the child at the edge `stamp` follow the makes that its parent's lead to. They came after the
// edge, and so after those of the child's source.
pub fn History.follow(
  edit self,
  lineage: Lineage,
  parent: [Aim],
  stamp: Stamp,
  edit budget: Budget,
) {
  // What makes have added to the source's history has been copied, and will be hashed.
  budget.spend(work: 2 * parent.size + 10 * @aims.size + 20 * min(@gains.size, lineage.makes.size))
  for aim in parent {
    if aim.next != stamp { continue }

    budget.spend(work: 30)
    depth = aim.depth + 1
    @aims.push(Aim { ..aim, depth, next: lineage.make_of(aim.make).target.get(depth) })
  }
}

// The span that this child has, at the edge `stamp`, for its part in a gain of its parent's.
pub fn History.span_across(self, parent: Span, stamp: Stamp) -> Span? {
  if not parent.reaches(stamp) { return none }

  earlier = @aims.partition_point(aim => aim.make <= max(parent.since, stamp))
  Span { since: @aims.get(earlier - 1)?.make else 0 }
}

// Carries out the makes whose target is this mount. One that shares it gives it what `gained`
// returns, and any other takes away what it has gained so far.
pub fn History.arrive<T, E>(
  edit self,
  lineage: Lineage,
  edit budget: Budget,
  gained: fn(Stamp, edit Budget) -> T fails E,
) {
  for aim in @aims.filter(aim => aim.next is none) {
    budget.spend(work: 50 + 4 * @gains.size)
    (stamp, is_deep) = (aim.make, lineage.make_of(aim.make).kind.is_recursive)
    earlier = @gains.find_where(gain => gain.span.since >= stamp) else @gains.size
    if aim.shares {
      span = Span { since: stamp, is_deep }
      @gains.insert(earlier, Gain { value: gained(stamp, edit budget), span })
    } else if is_deep {
      @gains.remove_range(0, earlier)
      @cut = stamp
    } else {
      for edit gain in @gains[..earlier] { gain.span.until = min(gain.span.until, stamp) }
    }
  }

  @aims.retain(aim => aim.next is not none and aim.make > @cut)
}

// Forgets what can't matter to a node whose highest stamp is `latest`. All cuts after that have the
// same effect on it, so their mounts can share a visit.
pub fn History.limit_to(edit self, latest: Stamp) { @cut = min(@cut, latest + 1) }

// Whether this mount, or one inside it, may have gained anything but from the edges in between.
pub fn History.may_gain(self) -> Bool { not @gains.is_empty() or @aims.any(aim => aim.shares) }

// The bytes that following makes adds to a history that's kept.
pub fn History.aim_bytes(self) -> Int { 24 * @aims.size }
