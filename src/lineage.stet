// Works out which peer group any one mount is in, from how it came to be.
//
// One bind can make a new group for each of the mounts that it copies, so there can be too many to
// store. Here a group is only recorded when somebody asks about one of its mounts.
import ./budget { Budget }
import ./hosts { Host, PeerGroup }
import ./numbers { Numbers }
import ./scripts { Kind }

// Names what attached a mount: a row of the host's table or, after those, a step of the script.
pub type Key = u32

// Names a mount by the keys that lead to it from the root. Only a move changes it.
pub type Address = List<Key>

pub type GroupId = index of Lineage.groups

// How a mount takes part in propagation.
pub type Tie = member(GroupId) | slave(GroupId) | private | unbindable

// The group that the mount gets its copies through.
pub fn Tie.hears(self) -> GroupId? {
  match self {
    :member(group) | :slave(group) => group
    :private | :unbindable => none
  }
}

// The step `key` made this group for the copies, received by `receiver`, of the mount that's at
// `position` in its source. A make has no receiver, and made it for the mount that's at `position`
// in its target.
pub data Birth { key: Key, receiver: GroupId?, position: Address }

pub type Origin = posted(PeerGroup) | made(Birth)
pub data Group { origin: Origin, master: GroupId? }

// What a bind or a move attached.
pub data Attachment {
  source: Address,
  group: GroupId?,            // The destination's group, if it's shared.
  moved_to: Address? = none,  // The destination of a move.
}

// A make that was carried out.
pub data Remake { key: Key, kind: Kind, target: Address }

// Whether it named the mount that was then at `address`.
fn Remake.names(self, address: [Key]) -> Bool {
  address.first_items(@target.size) == @target
    and (@kind.is_recursive or address.size == @target.size)
}

// `row` is the posted mount that this one is, if it isn't a copy.
pub data Identity { tie: Tie, row: Int? }

pub type Lineage {
  pub readonly groups: List<Group>,  // Each comes after its master, and posted ones first.
  pub readonly posted: List<Tie>,    // By row.
  pub readonly attachments: Map<Key, Attachment> = Map(),
  pub readonly remakes: List<Remake> = [],  // Those so far, in order.
  made: Map<Birth, GroupId> = Map(),
  traced: Map<Address, Identity> = Map(),  // As each was when it came to its address.
  numbered: Map<GroupId, Int> = Map(),
  free_numbers: Numbers,
}

pub fn Lineage.new(host: Host) -> Lineage {
  claim result.posted.size == host.mounts.size
  claim every row, mount in host.mounts {
    (result.posted[row] is :private) == (mount.propagation is :private)
      and (result.posted[row] is :unbindable) == (mount.propagation is :unbindable)
  }

  var ids = Map<Int, GroupId>(), groups = List<Group>()
  for at, group in host.groups {
    ids[group.number] = GroupId(at)
    groups.push(Group { origin: :posted(group), master: group.master.map(master => ids[master]) })
  }

  posted: List<Tie> = host.mounts.map(mount => match mount.propagation {
    :shared(shared) => :member(ids[shared.group])
    :slave(slave) => :slave(ids[slave.master])
    :private => :private
    :unbindable => :unbindable
  })

  Lineage { groups, posted, free_numbers: Numbers(host.groups.map(group => group.number)) }
}

pub fn Lineage.key_of_step(self, step: Int) -> Key { Key(@posted.size + step) }

pub fn Lineage.record(edit self, key: Key, take attachment: Attachment) {
  @attachments[key] = attachment
}

pub fn Lineage.record_remake(edit self, take remake: Remake) { @remakes.push(remake) }

// Forgets the makes from the step `key` on, until they're run again.
pub fn Lineage.rewind_to(edit self, key: Key) { @remakes.truncate(@remakes_before(key).size) }

pub fn Lineage.remakes_before(self, key: Key) -> [Remake] {
  @remakes[..@remakes.partition_point(remake => remake.key < key)]
}

pub fn Lineage.remake(self, key: Key) -> read Remake { @remakes[@remakes_before(key).size] }

// A key that's after every step's.
pub const end_of_script: Key = u32.max_value()

// The number that a forecast shows for a group. One that the script made gets it when first shown.
pub fn Lineage.number(edit self, group: GroupId) -> Int {
  if @groups[group].origin is :posted(posted) { return posted.number }
  if not @numbered.has(group) { @numbered[group] = @free_numbers.next() }
  @numbered[group]
}

pub fn Lineage.trace(edit self, address: [Key], edit budget: Budget) -> Identity {
  @trace_before(address, end_of_script, edit budget)
}

// Traces a mount as it was just before the step `end`.
fn Lineage.trace_before(edit self, address: [Key], end: Key, edit budget: Budget) -> Identity {
  key = address.max() else 0
  var identity = @trace_placed(address, key, edit budget)

  // The makes that named it, latest first. Those before one that cut all its ties don't matter.
  var named = List<Int>()
  for at in reverse @remakes_before(key).size..@remakes_before(end).size {
    budget.spend(work: 3 + @remakes[at].target.size / 8)
    if not @remakes[at].names(address) { continue }

    named.push(at)
    if @remakes[at].kind.change is :private | :unbindable { break }
  }

  for at in named.reversed() {
    identity.tie = @remade(identity.tie, at, address, edit budget)
  }

  identity
}

// What the make at `at` does to the tie of the mount at `address`. A group that this leaves with no
// members is kept, since its slaves still get what its master sends.
fn Lineage.remade(edit self, tie: Tie, at: Int, address: [Key], edit budget: Budget) -> Tie {
  match @remakes[at].kind.change {
    :shared => {
      if tie is :member(_) { return tie }

      position = copy address[@remakes[at].target.size..]
      birth = Birth { key: @remakes[at].key, receiver: none, position }
      :member(@group_for(birth, tie.hears(), edit budget))
    }
    :slave => if tie is :member(group) { :slave(group) } else { tie }
    :private => :private
    :unbindable => :unbindable
  }
}

// Traces a mount as it was placed by `key`, which is the latest in its address.
fn Lineage.trace_placed(edit self, address: [Key], key: Key, edit budget: Budget) -> Identity {
  budget.spend(work: 20 + 4 * address.size)
  if key < @posted.size {
    row = Int(address.last() else 0)
    return Identity { tie: @posted[row], row }
  }

  if @traced.get(address) is some(known) { return known }

  // allow(may-not-terminate): that only traces addresses whose keys are all before this one.
  identity = @trace_attached(address, key, edit budget)
  budget.spend(work: 200, memory: 96 + 4 * address.size)
  @traced[address] = identity
  identity
}

// Traces a mount that the step `key` attached, which is the latest in its address.
fn Lineage.trace_attached(edit self, address: [Key], key: Key, edit budget: Budget) -> Identity {
  Attachment { source, group, moved_to } = copy @attachments[key]
  split = address.find_last_where(each => each == key) else panic("the key is from the address")
  (receiver, position) = (address[..split], address[split + 1..])
  original = @trace_before(source + position, key, edit budget)
  row = if moved_to is some(destination) and destination == receiver { original.row } else { none }
  destination = group else return Identity { tie: original.tie, row }

  // Whatever is attached to a shared mount becomes shared.
  joined = match original.tie {
    :member(own) => own
    :slave(_) | :private => {
      @group_for(Birth { key, receiver: destination, position }, original.tie.hears(), edit budget)
    }
    :unbindable => panic("an unbindable mount is never attached to a shared one")
  }

  // A moved tree can receive copies of itself, which it does as it was before the move.
  before = if receiver.find(key) is some(at) { source + receiver[at + 1..] } else { copy receiver }
  tie: Tie = match @trace_before(before, key, edit budget).tie {
    :member(own) => :member(@relay(own, destination, joined, key, position, edit budget))
    :slave(master) => :slave(@relay(master, destination, joined, key, position, edit budget))
    :private | :unbindable => panic("a private mount never receives a copy")
  }

  Identity { tie, row }
}

// Returns the group of the copies that `receiver`'s members got, where those of `destination`'s
// members are in `joined`. The copies' groups are each other's slaves just as the receivers' are.
fn Lineage.relay(
  edit self,
  receiver: GroupId,
  destination: GroupId,
  joined: GroupId,
  key: Key,
  position: [Key],
  edit budget: Budget,
) -> GroupId {
  var chain = List<GroupId>(), upstream = receiver, group = joined
  while upstream != destination {
    if @made.get(Birth { key, receiver: upstream, position: copy position }) is some(known) {
      group = known
      break
    }

    chain.push(upstream)
    upstream = @groups[upstream].master else panic("a receiver is downstream of the destination")
  }

  for link in chain.reversed() {
    group = @group_for(Birth { key, receiver: link, position: copy position }, group, edit budget)
  }

  group
}

fn Lineage.group_for(edit self, birth: Birth, master: GroupId?, edit budget: Budget) -> GroupId {
  budget.spend(work: 50 + 4 * birth.position.size)
  if @made.get(birth) is some(known) { return known }

  budget.spend(memory: 192 + 8 * birth.position.size)
  id = GroupId(@groups.size)
  @groups.push(Group { origin: :made(birth), master })
  @made[birth] = id
  id
}
