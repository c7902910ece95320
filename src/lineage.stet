// Works out which peer group any one mount is in, from how it came to be.
//
// One bind can make a new group for each of the mounts that it copies, so there can be too many to
// store. Here a group is only recorded when somebody asks about one of its mounts.
import ./budget { Budget }
import ./hosts { Host, PeerGroup }
import ./numbers { Numbers }
import ./scripts { Kind }

// Says what attached or changed a mount, in order of time. The rows of the host's table have the
// first stamps, and the steps of the script have those that follow.
pub type Stamp = u32

// Names a mount by the stamps that lead to it from the root. Only a move changes it.
pub type Address = List<Stamp>

pub type GroupId = index of Lineage.groups

// How a mount takes part in propagation.
pub type Tie = member(GroupId) | slave(GroupId) | private | unbindable

// The group that the mount gets its copies through.
pub fn Tie.hears(self) -> GroupId? {
  match self {
    :member(group) | :slave(group) => group
    :private | :unbindable => none
  }
}

// The step `stamp` made this group for the copies, received by `receiver`, of the mount that's at
// `position` in its source. A make has no receiver, and made it for the mount that's at `position`
// in its target.
pub data Birth { stamp: Stamp, receiver: GroupId?, position: Address }

pub type Origin = posted(PeerGroup) | born(Birth)
pub data Group { origin: Origin, master: GroupId? }

// What a bind or a move attached.
pub data Attachment {
  source: Address,
  group: GroupId?,            // The destination's group, if it's shared.
  moved_to: Address? = none,  // The destination of a move.
}

// A make that was carried out.
pub data PastMake { stamp: Stamp, kind: Kind, target: Address }

// Whether it named the mount that was then at `address`.
fn PastMake.names(self, address: [Stamp]) -> Bool {
  address.first_items(@target.size) == @target
    and (@kind.is_recursive or address.size == @target.size)
}

// `row` is the posted mount that this one is, if it isn't a copy.
pub data Identity { tie: Tie, row: Int? }

pub type Lineage {
  pub readonly groups: List<Group>,  // Each comes after its master, and posted ones first.
  pub readonly posted: List<Tie>,    // By row.
  pub readonly attachments: Map<Stamp, Attachment> = Map(),
  pub readonly makes: List<PastMake> = [],  // Those so far, in order.
  born: Map<Birth, GroupId> = Map(),
  traced: Map<Address, Identity> = Map(),  // As each was when it came to its address.
  numbered: Map<GroupId, Int> = Map(),
  free_numbers: Numbers,
}

pub fn Lineage.new(host: Host) -> Lineage {
  claim result.posted.size == host.mounts.size
  claim every row, mount in host.mounts {
    (result.posted[row] is :private) == (mount.propagation is :private)
      and (result.posted[row] is :unbindable) == (mount.propagation is :unbindable)
  }

  var ids = Map<Int, GroupId>(), groups = List<Group>()
  for at, group in host.groups {
    ids[group.number] = GroupId(at)
    groups.push(Group { origin: :posted(group), master: group.master.map(master => ids[master]) })
  }

  posted: List<Tie> = host.mounts.map(mount => match mount.propagation {
    :shared(shared) => :member(ids[shared.group])
    :slave(slave) => :slave(ids[slave.master])
    :private => :private
    :unbindable => :unbindable
  })

  Lineage { groups, posted, free_numbers: Numbers(host.groups.map(group => group.number)) }
}

// A step's position in the script counts from 0. These are all that relate it to a stamp.
pub fn Lineage.stamp_at(self, position: Int) -> Stamp { Stamp(@posted.size + position) }
pub fn Lineage.position_of(self, step: Stamp) -> Int { Int(step) - @posted.size }

// Whether the stamp is a posted row's, and not a step's.
pub fn Lineage.is_row(self, stamp: Stamp) -> Bool { stamp < @posted.size }

pub fn Lineage.last_row(self) -> Stamp { Stamp(@posted.size - 1) }

pub fn Lineage.record(edit self, stamp: Stamp, take attachment: Attachment) {
  @attachments[stamp] = attachment
}

pub fn Lineage.record_make(edit self, take make: PastMake) { @makes.push(make) }

// Forgets the makes from the step `stamp` on, until they're run again.
pub fn Lineage.rewind_to(edit self, stamp: Stamp) { @makes.truncate(@makes_before(stamp).size) }

pub fn Lineage.makes_before(self, stamp: Stamp) -> [PastMake] {
  @makes[..@makes.partition_point(make => make.stamp < stamp)]
}

pub fn Lineage.make_of(self, stamp: Stamp) -> read PastMake { @makes[@makes_before(stamp).size] }

// A stamp that's after every step's.
pub const end_of_script: Stamp = u32.max_value()

// The number that a forecast shows for a group. One that the script made gets it when first shown.
pub fn Lineage.number(edit self, group: GroupId) -> Int {
  if @groups[group].origin is :posted(posted) { return posted.number }
  if not @numbered.has(group) { @numbered[group] = @free_numbers.next() }
  @numbered[group]
}

pub fn Lineage.trace(edit self, address: [Stamp], edit budget: Budget) -> Identity {
  @trace_before(address, end_of_script, edit budget)
}

// Traces a mount as it was just before the step `end`.
fn Lineage.trace_before(edit self, address: [Stamp], end: Stamp, edit budget: Budget) -> Identity {
  stamp = address.max() else 0
  var identity = @trace_placed(address, stamp, edit budget)

  // The makes that named it, latest first. Those before one that cut all its ties don't matter.
  var named = List<Int>()
  for at in reverse @makes_before(stamp).size..@makes_before(end).size {
    budget.spend(work: 3 + @makes[at].target.size / 8)
    if not @makes[at].names(address) { continue }

    named.push(at)
    if @makes[at].kind.change is :private | :unbindable { break }
  }

  for at in named.reversed() {
    identity.tie = @after_make(identity.tie, at, address, edit budget)
  }

  identity
}

// What the make at `at` does to the tie of the mount at `address`. A group that this leaves with no
// members is kept, since its slaves still get what its master sends.
fn Lineage.after_make(edit self, tie: Tie, at: Int, address: [Stamp], edit budget: Budget) -> Tie {
  match @makes[at].kind.change {
    :shared => {
      if tie is :member(_) { return tie }

      position = copy address[@makes[at].target.size..]
      birth = Birth { stamp: @makes[at].stamp, receiver: none, position }
      :member(@group_for(birth, tie.hears(), edit budget))
    }
    :slave => if tie is :member(group) { :slave(group) } else { tie }
    :private => :private
    :unbindable => :unbindable
  }
}

// Traces a mount as it was placed by `stamp`, which is the latest in its address.
fn Lineage.trace_placed(
  edit self,
  address: [Stamp],
  stamp: Stamp,
  edit budget: Budget,
) -> Identity {
  budget.spend(work: 20 + 4 * address.size)
  if @is_row(stamp) {
    row = Int(address.last() else 0)
    return Identity { tie: @posted[row], row }
  }

  if @traced.get(address) is some(known) { return known }

  // allow(may-not-terminate): that only traces addresses whose stamps are all before this one.
  identity = @trace_attached(address, stamp, edit budget)
  budget.spend(work: 200, memory: 96 + 4 * address.size)
  @traced[address] = identity
  identity
}

// Traces a mount that the step `stamp` attached, which is the latest in its address.
fn Lineage.trace_attached(
  edit self,
  address: [Stamp],
  stamp: Stamp,
  edit budget: Budget,
) -> Identity {
  Attachment { source, group, moved_to } = copy @attachments[stamp]
  split = address.find_last_where(each => each == stamp) else panic("the stamp is from the address")
  (receiver, position) = (address[..split], address[split + 1..])
  original = @trace_before(source + position, stamp, edit budget)
  row = if moved_to is some(destination) and destination == receiver { original.row } else { none }
  destination = group else return Identity { tie: original.tie, row }

  // Whatever is attached to a shared mount becomes shared.
  joined = match original.tie {
    :member(own) => own
    :slave(_) | :private => {
      @group_for(
        Birth { stamp, receiver: destination, position },
        original.tie.hears(),
        edit budget,
      )
    }
    :unbindable => panic("an unbindable mount is never attached to a shared one")
  }

  // A moved tree can receive copies of itself, which it does as it was before the move.
  before = if receiver.find(stamp) is some(at) {
    source + receiver[at + 1..]
  } else {
    copy receiver
  }

  tie: Tie = match @trace_before(before, stamp, edit budget).tie {
    :member(own) => :member(@relay(own, destination, joined, stamp, position, edit budget))
    :slave(master) => :slave(@relay(master, destination, joined, stamp, position, edit budget))
    :private | :unbindable => panic("a private mount never receives a copy")
  }

  Identity { tie, row }
}

// Returns the group of the copies that `receiver`'s members got, where those of `destination`'s
// members are in `joined`. The copies' groups are each other's slaves just as the receivers' are.
fn Lineage.relay(
  edit self,
  receiver: GroupId,
  destination: GroupId,
  joined: GroupId,
  stamp: Stamp,
  position: [Stamp],
  edit budget: Budget,
) -> GroupId {
  var chain = List<GroupId>(), upstream = receiver, group = joined
  while upstream != destination {
    if @born.get(Birth { stamp, receiver: upstream, position: copy position }) is some(known) {
      group = known
      break
    }

    chain.push(upstream)
    upstream = @groups[upstream].master else panic("a receiver is downstream of the destination")
  }

  for link in chain.reversed() {
    group = @group_for(Birth { stamp, receiver: link, position: copy position }, group, edit budget)
  }

  group
}

fn Lineage.group_for(edit self, birth: Birth, master: GroupId?, edit budget: Budget) -> GroupId {
  budget.spend(work: 50 + 4 * birth.position.size)
  if @born.get(birth) is some(known) { return known }

  budget.spend(memory: 192 + 8 * birth.position.size)
  id = GroupId(@groups.size)
  @groups.push(Group { origin: :born(birth), master })
  @born[birth] = id
  id
}
