// Names peer groups so that a walk down a tree can tell which one each mount is in, where tracing
// each mount's lineage would take too long.
//
// A name is a posted group or a make, and then some stamps. A group that a step made is named by
// its birth: the name of the receiver if there's one, the step's stamp, and then the position. So a
// child's name is its parent's and one more stamp, unless the child has kept the group of its
// source.
//
// In the example in src/unmounting.stet, the bind 5 landed in group 1. So /a/m's group is named
// "group 1, 5", and /a/m/k's is "group 1, 5, 4". /c has kept the group of /a/m, and so its name.
import ./budget { Budget }
import ./histories { Gain, History }
import ./lineage { GroupId, Lineage, Stamp, end_of_script }

pub type Name = index of Names.spellings
pub type Spelling = posted(GroupId) | make(Stamp) | extended(Name, Stamp)

// A stretch of stamps. Only the oldest name that a mount gets in an era can ever be its group's,
// unless a make comes between them, so a walk keeps just that one.
//
// The posted table is an era by itself, and so is each nested move. The ordinary steps that follow
// one of those, up to the next, share an era.
data Era { start: Stamp, has_ordinary_steps: Bool }

const posted_era = Era { start: 0, has_ordinary_steps: false }

// A name that a mount has. There are too many to keep, so `name` is none unless it has been spelled
// out, which is only done on the way to a mount that a step names. So /a/m's label has its `name`,
// and /a/m/k's doesn't. `era_start` is that of the era of the name's latest stamp.
pub data Label { era_start: Stamp, name: Name? }

// The `era_start` of the name that this gives the child at an edge of `era`, if it gives one. A
// name that the posted table gave says nothing of the posted mounts inside, and nor does one from a
// nested move about the copies that it put inside.
fn Label.era_across(self, era: Era) -> Stamp? {
  if era.start == @era_start and not era.has_ordinary_steps { return none }
  max(era.start, @era_start)
}

// What a walk knows of a mount. Each step that shares it offers it a name, and the oldest that
// lasts is its group's. The others are for the mounts inside it. Its names are taken away by any
// make but one that shares, and by a step that gives it to a slave, so that it isn't a peer of its
// source.
//
// /a/m has one label, which lasts. /b/m has the same one until the make 7, so it's in no group, but
// still gives /b/m/k the name of /a/m/k's.
pub type Standing = History<Label>

// Which of its names is its group's, if it's shared.
pub fn own_label(standing: Standing) -> Int? {
  standing.gains.find_where(gain => gain.span.lasts())
}

pub fn own_name(standing: Standing) -> Name? { standing.gains[try own_label(standing)].value.name }

pub type Names {
  pub readonly spellings: List<Spelling> = [],  // Each comes after the one that it extends.
  ids: Map<Spelling, Name> = Map(),
  destinations: Map<Stamp, Name> = Map(),  // The group that each step landed in.
  sources: Map<Stamp, Standing> = Map(),
  nested: List<Stamp> = [],  // In order.
}

pub fn Names.new() -> Names { Names {} }

// Notes that the step `stamp` was a nested move, which is of a tree that received copies of itself.
pub fn Names.note_nested(edit self, stamp: Stamp) { @nested.push_unique(stamp) }

fn Names.era(self, lineage: Lineage, stamp: Stamp) -> Era {
  if lineage.is_row(stamp) { return posted_era }

  last = @nested.get(@nested.partition_point(each => each <= stamp) - 1) else lineage.last_row()
  if last == stamp { return Era { start: stamp, has_ordinary_steps: false } }
  Era { start: last + 1, has_ordinary_steps: true }
}

// The standing of the mount at `address`, with all its names spelled out. Start a walk with this.
pub fn Names.at(edit self, lineage: Lineage, address: [Stamp], edit budget: Budget) -> Standing {
  budget.spend(work: 8 * lineage.attachments.size)
  for stamp, attachment in lineage.attachments {
    if attachment.group is some(group) and not @destinations.has(stamp) {
      @destinations[stamp] = @of_group(lineage, group, edit budget)
    }
  }

  @spell_out(lineage, address, end_of_script, edit budget)
}

// The standing of the child at the edge `stamp`.
pub fn Names.across(
  edit self,
  lineage: Lineage,
  parent: Standing,
  stamp: Stamp,
  edit budget: Budget,
  spells_out: Bool = false,
) -> Standing {
  budget.spend(work: 30 + 20 * parent.gains.size)
  name_then = parent.gains.first_where(gain => gain.span.until > stamp)?.value.name
  var child = if parent.cut > stamp {
    Standing { cut: parent.cut }
  } else if @destinations.get(stamp) is some(group) and name_then != group {
    Standing { cut: stamp }
  } else {
    // allow(may-not-terminate): a step's source only has earlier stamps.
    @of_source(lineage, stamp, edit budget)
  }

  child.follow(lineage, parent.aims, stamp, edit budget)
  edge_era = @era(lineage, stamp)
  for gain in parent.gains {
    label = gain.value
    era_start = label.era_across(edge_era) else continue
    span = child.span_across(gain.span, stamp) else continue
    if child.gains.last() is some(last)
        and last.value.era_start == era_start
        and last.span == span {
      continue
    }

    var name: Name? = none
    if label.name is some(above) {
      spelling: Spelling = :extended(above, stamp)
      name = if spells_out { @spell(spelling, edit budget) } else { @ids.get(spelling) }
    }

    child.gains.push(Gain { value: Label { era_start, name }, span })
  }

  @arrive(lineage, edit child, edit budget)
  child
}

// Which of the parent's names led to one that `across` gave its child, and that no make did.
pub fn Names.origin(
  self,
  lineage: Lineage,
  parent: Standing,
  stamp: Stamp,
  child: Gain<Label>,
) -> Int? {
  era = @era(lineage, stamp)
  parent.gains.find_where(gain => {
    gain.span.reaches(stamp)
      and gain.value.era_across(era) == child.value.era_start
      and max(gain.span.since, stamp) >= child.span.since
  })
}

fn Names.arrive(edit self, lineage: Lineage, edit standing: Standing, edit budget: Budget) {
  standing.arrive(lineage, edit budget, (make, left) => {
    Label { era_start: @era(lineage, make).start, name: @spell(:make(make), edit left) }
  })
}

// The standing of the mount that was at `address` just before the step `end`.
fn Names.spell_out(
  edit self,
  lineage: Lineage,
  address: [Stamp],
  end: Stamp,
  edit budget: Budget,
) -> Standing {
  var standing = @of_source(lineage, 0, edit budget)
  standing.aim_at(lineage.makes_before(end), edit budget)
  @arrive(lineage, edit standing, edit budget)
  for stamp in address {
    standing = @across(lineage, standing, stamp, edit budget, spells_out: true)
  }

  standing
}

// The standing of a posted row, or of the mount that a step copied or moved.
fn Names.of_source(edit self, lineage: Lineage, stamp: Stamp, edit budget: Budget) -> Standing {
  if lineage.posted.get(stamp) is some(tie) {
    :member(group) = tie else return Standing {}
    label = Label { era_start: posted_era.start, name: @spell(:posted(group), edit budget) }
    return Standing { gains: [Gain { value: label }] }
  }

  if not @sources.has(stamp) {
    @sources[stamp] = @spell_out(lineage, lineage.attachments[stamp].source, stamp, edit budget)
    budget.spend(memory: @sources[stamp].aim_bytes())
  }

  @sources[stamp]
}

fn Names.of_group(edit self, lineage: Lineage, group: GroupId, edit budget: Budget) -> Name {
  :born(birth) = lineage.groups[group].origin else return @spell(:posted(group), edit budget)

  // allow(may-not-terminate): a receiver is older than the groups of its copies.
  var name = @spell(
    if birth.receiver is some(receiver) {
      :extended(@of_group(lineage, receiver, edit budget), birth.stamp)
    } else {
      :make(birth.stamp)
    },
    edit budget,
  )

  for stamp in birth.position { name = @spell(:extended(name, stamp), edit budget) }
  name
}

fn Names.spell(edit self, spelling: Spelling, edit budget: Budget) -> Name {
  budget.spend(work: 20)
  if @ids.get(spelling) is some(known) { return known }

  budget.spend(memory: 48)
  name = Name(@spellings.size)
  @spellings.push(spelling)
  @ids[spelling] = name
  name
}
