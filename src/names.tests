import ./histories { Span }
import ./hosts { Host }
import ./lineage { Address, Attachment, PastMake }
import ./samples { mount, peer, root_mount, slave_of, two_peers }
import ./scripts { Kind }

// Each of these is a row, and so a stamp. The steps' stamps start at 8.
fn posted() -> Lineage {
  Lineage(Host([
    root_mount(:private),
    mount(2, 1, "/a", peer(1)),
    mount(3, 1, "/peer", peer(1)),
    mount(4, 1, "/slave", slave_of(1)),
    mount(5, 1, "/relay", peer(2, master: 1)),
    mount(6, 1, "/source", :private),
    mount(7, 6, "/source/shared", peer(3)),
    mount(8, 7, "/source/shared/private", :private),
  ]))
}

fn Lineage.group_at(edit self, address: [Stamp]) -> GroupId? {
  var budget = Budget {}
  :member(group) = @trace(address, edit budget).tie else return none
  group
}

// Checks that each mount's oldest name is that of the group that its lineage gives.
fn check(edit names: Names, edit lineage: Lineage, addresses: [Address]) {
  var budget = Budget {}
  for address in addresses {
    name = own_name(names.at(lineage, address, edit budget))
    group = lineage.group_at(address)
    expect name == group.map(own => names.of_group(lineage, own, edit budget))
  }
}

test "a copy is named by its group, whoever received it and whatever its source was" {
  var names = Names(), lineage = posted()
  lineage.record(8, Attachment { source: [5], group: lineage.group_at([1]) })
  receiver: Stamp = each(1, 2, 3, 4)
  check(edit names, edit lineage, [[receiver, 8], [receiver, 8, 6], [receiver, 8, 6, 7]])

  // It's then copied to a private mount, and into a group that the first step made.
  lineage.record(9, Attachment { source: [receiver, 8], group: none })
  lineage.record(10, Attachment { source: [9], group: lineage.group_at([1, 8]) })
  copies: List<Address> = [[9], [2, 8, 10], [3, 8, 10], [4, 8, 10]]
  for at in copies { check(edit names, edit lineage, [at, at + [6], at + [6, 7]]) }
}

test "the copy that a moved slave gets of itself is only shared by a later step" {
  var names = Names(), lineage = posted()
  lineage.record(8, Attachment { source: [3], group: lineage.group_at([1]), moved_to: [1] })
  names.note_nested(8)
  lineage.record(9, Attachment { source: [1, 8], group: lineage.group_at([4]) })
  expect lineage.group_at([1, 8, 8]) is none and lineage.group_at([4, 9, 8]) is not none
  check(edit names, edit lineage, [[1, 8], [1, 8, 8], [2, 8], [4, 9], [4, 9, 8]])
}

test "a walk only spells out the names that steps have landed in" {
  var names = Names(), lineage = posted(), budget = Budget {}
  lineage.record(8, Attachment { source: [5], group: lineage.group_at([1]) })
  lineage.record(9, Attachment { source: [], group: lineage.group_at([1, 8]) })
  var standing = names.at(lineage, [1], edit budget)
  standing = names.across(lineage, standing, 8, edit budget)
  expect standing.gains[0].value.name is not none

  for stamp in [Stamp(6), 7] {
    standing = names.across(lineage, standing, stamp, edit budget)
  }

  expect standing.gains == [Gain { value: Label { era_start: 8, name: none } }]
}

test "a mount is named by its group after any two makes, and so are its copies" {
  var names = Names(), lineage = posted()
  source: List<Address> = [[5], [5, 6], [5, 6, 7]]

  // An unbindable mount would have no copies to name.
  first = each(Kind.all.filter(kind => kind.change is not :unbindable))
  lineage.record_make(PastMake { stamp: 8, kind: first, target: source[each(0, 1)] })
  receiver: Stamp = each(1, 4)
  lineage.record(9, Attachment { source: [5], group: lineage.group_at([1]) })
  target: Address = [receiver, 9, 6]
  lineage.record_make(PastMake { stamp: 10, kind: each(Kind.all), target: target[..each(1, 3)] })
  check(edit names, edit lineage, source)
  for at in [Stamp(1), 2, 3, 4] {
    check(edit names, edit lineage, [[at, 9], [at, 9, 6], [at, 9, 6, 7]])
  }
}

test "a mount that has left its group still names what it received there" {
  var names = Names(), lineage = posted()
  lineage.record(8, Attachment { source: [5], group: lineage.group_at([1]) })
  lineage.record_make(PastMake { stamp: 9, kind: :private, target: [1] })
  lineage.record_make(PastMake { stamp: 10, kind: :shared, target: [1] })
  lineage.record(11, Attachment { source: [5], group: lineage.group_at([1]) })
  expect lineage.group_at([1, 8]) == lineage.group_at([2, 8])
  check(edit names, edit lineage, [[1], [1, 8], [1, 8, 6, 7], [1, 11], [1, 11, 6, 7]])
}

test "the example in src/unmounting.stet has the names that the comments give it" {
  table = two_peers() + [mount(4, 1, "/src", :private), mount(5, 4, "/src/k", :private)]
  var names = Names(), lineage = Lineage(Host(table)), budget = Budget {}
  lineage.record(5, Attachment { source: [3], group: lineage.group_at([1]) })
  lineage.record(6, Attachment { source: [1, 5], group: none })
  lineage.record_make(PastMake { stamp: 7, kind: :private, target: [2, 5] })

  group_1 = own_name(names.at(lineage, [1], edit budget)) else panic("/a is shared")
  a_m = names.at(lineage, [1, 5], edit budget)
  expect a_m.gains.size == 1 and own_name(a_m) == names.ids[:extended(group_1, 5)]
  expect names.across(lineage, a_m, 4, edit budget).gains.map(gain => gain.value.name) == [none]
  expect own_name(names.at(lineage, [6], edit budget)) == own_name(a_m)

  b_m = names.at(lineage, [2, 5], edit budget)
  expect b_m.gains == [Gain { value: a_m.gains[0].value, span: Span { until: 7 } }]
  check(edit names, edit lineage, [[2, 5], [2, 5, 4]])
  expect lineage.group_at([2, 5, 4]) == lineage.group_at([1, 5, 4])
}
