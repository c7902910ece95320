// Works out which peer group any one mount is in, from how it came to be.
//
// One bind can make a new group for each of the mounts that it copies, so there can be too many to
// store. Here a group is only recorded when somebody asks about one of its mounts.
import ./budget { Budget }
import ./hosts { Host, PeerGroup }
import ./numbers { Numbers }

// Names what attached a mount: a row of the host's table or, after those, a step of the script.
pub type Key = u32

// Names a mount by the keys that lead to it from the root. Only a move changes it.
pub type Address = List<Key>

pub type GroupId = index of Lineage.groups

// How a mount takes part in propagation.
pub type Tie = member(GroupId) | slave(GroupId) | private | unbindable

// The group that the mount gets its copies through.
pub fn Tie.hears(self) -> GroupId? {
  match self {
    :member(group) | :slave(group) => group
    :private | :unbindable => none
  }
}

// The step `key` made this group for the copies, received by `receiver`, of the mount that's at
// `position` in its source.
pub data Birth { key: Key, receiver: GroupId, position: Address }

pub type Origin = posted(PeerGroup) | made(Birth)
pub data Group { origin: Origin, master: GroupId? }

// What a bind or a move attached.
pub data Attachment {
  source: Address,
  group: GroupId?,            // The destination's group, if it's shared.
  moved_to: Address? = none,  // The destination of a move.
}

// `row` is the posted mount that this one is, if it isn't a copy.
pub data Identity { tie: Tie, row: Int? }

pub type Lineage {
  pub readonly groups: List<Group>,  // Each comes after its master, and posted ones first.
  pub readonly posted: List<Tie>,    // By row.
  pub readonly attachments: Map<Key, Attachment> = Map(),
  made: Map<Birth, GroupId> = Map(),
  traced: Map<Address, Identity> = Map(),
  numbered: Map<GroupId, Int> = Map(),
  free_numbers: Numbers,
}

pub fn Lineage.new(host: Host) -> Lineage {
  claim result.posted.size == host.mounts.size
  claim every row, mount in host.mounts {
    (result.posted[row] is :private) == (mount.propagation is :private)
      and (result.posted[row] is :unbindable) == (mount.propagation is :unbindable)
  }

  var ids = Map<Int, GroupId>(), groups = List<Group>()
  for at, group in host.groups {
    ids[group.number] = GroupId(at)
    groups.push(Group { origin: :posted(group), master: group.master.map(master => ids[master]) })
  }

  posted: List<Tie> = host.mounts.map(mount => match mount.propagation {
    :shared(shared) => :member(ids[shared.group])
    :slave(slave) => :slave(ids[slave.master])
    :private => :private
    :unbindable => :unbindable
  })

  Lineage { groups, posted, free_numbers: Numbers(host.groups.map(group => group.number)) }
}

pub fn Lineage.key_of_step(self, step: Int) -> Key { Key(@posted.size + step) }

pub fn Lineage.record(edit self, key: Key, take attachment: Attachment) {
  @attachments[key] = attachment
}

// The number that a forecast shows for a group. One that the script made gets it when first shown.
pub fn Lineage.number(edit self, group: GroupId) -> Int {
  if @groups[group].origin is :posted(posted) { return posted.number }
  if not @numbered.has(group) { @numbered[group] = @free_numbers.next() }
  @numbered[group]
}

pub fn Lineage.trace(edit self, address: [Key], edit budget: Budget) -> Identity {
  budget.spend(work: 20 + 4 * address.size)
  key = address.max() else 0
  if key < @posted.size {
    row = Int(address.last() else 0)
    return Identity { tie: @posted[row], row }
  }

  if @traced.get(address) is some(known) { return known }

  // allow(may-not-terminate): that only traces addresses whose keys are all before this one.
  identity = @trace_attached(address, key, edit budget)
  budget.spend(work: 200, memory: 96 + 4 * address.size)
  @traced[address] = identity
  identity
}

// Traces a mount that the step `key` attached, which is the latest in its address.
fn Lineage.trace_attached(edit self, address: [Key], key: Key, edit budget: Budget) -> Identity {
  Attachment { source, group, moved_to } = copy @attachments[key]
  split = address.find_last_where(each => each == key) else panic("the key is from the address")
  (receiver, position) = (address[..split], address[split + 1..])
  original = @trace(source + position, edit budget)
  row = if moved_to is some(destination) and destination == receiver { original.row } else { none }
  destination = group else return Identity { tie: original.tie, row }

  // Whatever is attached to a shared mount becomes shared.
  joined = match original.tie {
    :member(own) => own
    :slave(_) | :private => {
      @group_for(Birth { key, receiver: destination, position }, original.tie.hears(), edit budget)
    }
    :unbindable => panic("an unbindable mount is never attached to a shared one")
  }

  // A moved tree can receive copies of itself, which it does as it was before the move.
  before = if receiver.find(key) is some(at) { source + receiver[at + 1..] } else { copy receiver }
  tie: Tie = match @trace(before, edit budget).tie {
    :member(own) => :member(@relay(own, destination, joined, key, position, edit budget))
    :slave(master) => :slave(@relay(master, destination, joined, key, position, edit budget))
    :private | :unbindable => panic("a private mount never receives a copy")
  }

  Identity { tie, row }
}

// Returns the group of the copies that `receiver`'s members got, where those of `destination`'s
// members are in `joined`. The copies' groups are each other's slaves just as the receivers' are.
fn Lineage.relay(
  edit self,
  receiver: GroupId,
  destination: GroupId,
  joined: GroupId,
  key: Key,
  position: [Key],
  edit budget: Budget,
) -> GroupId {
  var chain = List<GroupId>(), upstream = receiver, group = joined
  while upstream != destination {
    if @made.get(Birth { key, receiver: upstream, position: copy position }) is some(known) {
      group = known
      break
    }

    chain.push(upstream)
    upstream = @groups[upstream].master else panic("a receiver is downstream of the destination")
  }

  for link in chain.reversed() {
    group = @group_for(Birth { key, receiver: link, position: copy position }, group, edit budget)
  }

  group
}

fn Lineage.group_for(edit self, birth: Birth, master: GroupId?, edit budget: Budget) -> GroupId {
  budget.spend(work: 50 + 4 * birth.position.size)
  if @made.get(birth) is some(known) { return known }

  budget.spend(memory: 192 + 8 * birth.position.size)
  id = GroupId(@groups.size)
  @groups.push(Group { origin: :made(birth), master })
  @made[birth] = id
  id
}
