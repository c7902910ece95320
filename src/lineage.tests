import ./samples { mount, peer, root_mount, slave_of }

// Stamp 6 is a recursive bind of row 4 onto the root, which rows 1 to 3 receive too.
fn after_a_bind() -> Lineage {
  var lineage = Lineage(Host([
    root_mount(peer(1)),
    mount(2, 1, "/peer", peer(1)),
    mount(3, 1, "/slave", slave_of(1)),
    mount(4, 1, "/both", peer(2, master: 1)),
    mount(5, 1, "/source", :private),
    mount(6, 5, "/source/inner", peer(3)),
  ]))

  lineage.record(6, Attachment { source: [4], group: lineage.posted[0].hears() })
  lineage
}

fn Lineage.tie_at(edit self, address: [Stamp]) -> Tie {
  var budget = Budget {}
  (@trace(address, edit budget) catch _ { panic("over budget") }).tie
}

test "a private mount's copies on peers are peers, in a new group" {
  var lineage = after_a_bind()
  tie = lineage.tie_at([6])
  expect tie is :member(_) and not lineage.posted.has(tie)
  expect lineage.tie_at([1, 6]) == tie
  expect lineage.tie_at([4]) == :private
}

test "a shared mount's copies on peers stay in its group" {
  var lineage = after_a_bind()
  expect lineage.tie_at([1, 6, 5]) == lineage.posted[5]
}

test "a slave's copy is a slave, and is shared too if the slave is" {
  var lineage = after_a_bind()
  :member(group) = lineage.tie_at([6]) else panic("it isn't shared")
  expect lineage.tie_at([2, 6]) == :slave(group)

  :member(relayed) = lineage.tie_at([3, 6]) else panic("it isn't shared")
  expect lineage.groups[relayed].master == group
}
