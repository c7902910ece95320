# Notes

## Open questions
None.

## Rules that must always hold
1. Every count is the number of mounts that I would really get, however large it is. Unless it
   undoes an untouched bind, an unmount removes just the mounts that Linux would. Both hold after a
   make too, even one that named more mounts than could ever be built. Symbolic links, and roots
   with different numbers of `/..`, are the accepted limits on this (README.md).
2. A table above my cap is never built or listed. I'm told which step and groups are to blame.
   A table within my cap is listed, unless the budget runs out.
3. An unbindable mount is never copied, and a private mount never receives a propagated copy. That
   goes for one that I've made so, until a later step changes it again.
4. Unmounting a bind that nothing has touched since removes exactly the mounts that it added.
5. My forecasts run in the order that I sent them, and another team's backlog doesn't hold them up.
6. A forecast that was accepted gets its answer, even after a crash.
7. No other team can see or change my forecasts, my cap or my keys.
8. A key can't delete a waiting forecast, or another team's.
9. A make adds, removes and moves no mount. It changes only those that it names, and the slaves of a
   group that it empties.
10. A host gets the same report whether I post its mountinfo or its table.
11. A mountinfo with a bad line is never forecast, even in part.
12. I'm told `above_cap` only when the result is certain to be above my cap, and no count is ever
    estimated.
13. In a new report, a cause without `by_totals` names a step that has mounts in the result.

## Other rules
- Every path is taken to be a folder that exists, with no symbolic links. It has to be absolute, with
  no empty, `.` or `..` parts. `\040` isn't decoded in a script's paths, so `/my\040disk` isn't
  `/my disk` there.
- Mounts with the same deleted or namespace `root` show the same folder. No root that's plain or
  starts with `/..` shows it, and it holds no such root's folder. `/a//deleted` does hold
  `/a/b//deleted`.
- A bind from inside a root that starts with `/..` gets a root of that form, such as `/../a/b`. Such
  a root can't end in `//deleted`.
- A bind from inside a deleted or namespace root is counted, though Linux would refuse it. Its root
  is listed in a form that can be posted: `/a/b//deleted`, or `/net:[1]/b//deleted`.
- A mount that has `propagate_from` has that group as its `master`. In a `mountinfo` that goes for
  any line with the tag, whatever its `master` tag says, and even if it has none.
- A request has a `table` or a `mountinfo`. With both, its 400 has the `field` `mountinfo`. With a
  script alone, that's `table`. A table's rules and limits apply to a mountinfo's decoded mounts.
- Only a line feed ends a line of mountinfo, and empty lines are skipped. Single spaces separate its
  fields, and only the source may be empty. The device numbers, the type, the last options and any
  tag that Linux never prints, such as `unbindable:1`, are ignored. So is whatever follows the last
  options, unless README.md's rule for lines that have run together refuses it.
- A line is bad unless its sixth field is `rw` or `ro`, alone or followed by a comma and anything
  else. So an unescaped space in a mount point is refused, unless the next word is such a field. One
  in a source only cuts that label short.
- In a line's root, mount point and source, `\001` to `\177` are decoded, once. Any other backslash
  stands for itself.
- A line is bad if it lacks a field, has one of `shared`, `master`, `propagate_from` and
  `unbindable` twice, or is unbindable as well as shared or a slave. So is one whose id, parent or
  group isn't digits, or is too large for a table. A bare `shared` lacks its group, and so is bad.
- A mountinfo's root is its first mount at `/` whose parent is itself, or isn't in the text. A second
  such line is bad.
- A bad mountinfo's 400 names one line, counting empty ones, even if several are bad. It names none
  if the text has no root, or too many mounts.
- As on Linux, a lookup starts at the root mount even if others are stacked on it, a mount that's
  attached to a shared one becomes shared, and a copy slips beneath a mount that's already there.
- A step that Linux would refuse changes nothing, and the script goes on. Its `refused` is
  `source_is_unbindable`, `not_a_mount_point`, `parent_is_shared` or `target_is_in_source`.
- A make's target is looked up as a bind's source is, so `/` is the root mount, and it has to be a
  mount point. A recursive kind also names all that descends from it, even if that's covered or
  unbindable. A make isn't propagated.
- `shared` gives a mount that isn't shared a new group, with the master that it had. `slave` makes a
  shared mount a slave of its group, and leaves any other alone. `private` and `unbindable` take a
  mount from its group and its master. `shared` and `private` make it bindable again.
- When a group's last member is unmounted or leaves it, its slaves pass to its master, or have none.
  That includes a member that has just become its slave.
- A copy takes the propagation that its original has then. A later make of one leaves the other.
- An unmount is `umount -l`. It takes the top mount at its path, with all that's inside it. Each of
  those also goes from the same folder on every receiver of its parent, wherever that is, unless
  something inside it there stays. What's stacked on it there, and stays, is lowered into its place.
- A bind is touched while any of its mounts has been unmounted or moved, or has a later step's mount
  in or on it, or while a later copy holds one of them together with the mount that the bind put it
  on. So merely binding from a bind doesn't touch it.
- A bind is touched for good once a later make names one of its mounts, or a mount that it put one
  of them on, even if that changes nothing. A refused make touches nothing.
- An unmount of an untouched bind's target means that bind, even if its own copies have covered that
  path. If another step has covered it, the unmount means whatever the path leads to.
- An added mount is counted under the group whose peers and slaves receive it. A group that the
  script made has a line only when a step lands in it, and what it receives as a slave is counted
  under its nearest master that has a line.
- A step's `groups` are only for what it adds, and `group` is null if its target isn't shared. A
  posted group's slaves are counted under it even after its last member has gone.
- A make's `added` and `removed` are 0, and its `groups` is empty. It's never the cause, and the
  mounts that it names still belong to the steps that made them.
- Once every step is counted, the last total alone decides the verdict. A table of exactly the cap
  is listed.
- With the result's mounts lined up oldest first, the cause is the step that made the first one past
  the cap. If the posted mounts that are left are above the cap by themselves, it's the step with
  the most mounts left, and the earliest on a tie. There's none if no step has any.
- A cause goes by the totals alone if some steps are uncounted, or if mounts were unmounted and the
  copies hold millions of different ones. It's then the first step that added mounts and left the
  total above the cap for good, even if the posted mounts were already above it. A report that was
  done before `by_totals` existed doesn't gain it.
- Posted mounts and groups keep their numbers. New ones take the lowest that the posted table didn't
  use, so the number of a posted one that has gone isn't used again.
- Four forecasts run at once, and teams take turns. So when more than four are busy, a team's next
  forecast waits for at most one forecast of each of the others.
- A forecast keeps the cap that its team had when it was sent.
- A repeat waits its turn like any other, and is answered from the same team's work, while that
  team keeps a forecast of it. It's worked out again if a higher cap now lets its table be listed,
  or if a release has changed these rules, even while it waited. A forecast that's done keeps the
  report that it had. The same mounts in the same order, with the same script, are a repeat
  whether they're posted as a table or as mountinfo.
- A forecast's budget is a few seconds' work, 256 MiB of trees, nesting 5,000 deep and 48 MiB of
  steps and table. That's 12 binds of a shared root into itself (834 digits), about 500 of a folder
  onto itself, about 200 that each reach 1,000 mounts, or about 200 steps on a mount that has
  100,000 others directly inside it. An unmount looks at each different mount in a shared tree, so
  about 40 of a tree with 100,000 use it up, and so does one that reaches a chain of 10,000 masters
  that each lose a mount. On a tree of 100,000 different mounts, it's about a dozen recursive makes
  that each undo the last, as `runbindable` and `rprivate` do, or about 20 of `rslave` and
  `rshared` if the table is to be listed.
- A forecast can be `too_complex` even if the result is within the cap, as with 1,000 binds that
  each reach 50 mounts under a cap of 100,000. If only listing the table is too costly, its report
  still has `total` and `peak`. Moves of a large tree use up the budget early: a tree of 90,000
  mounts is listed after 20 moves, and not after 30.
- The step that runs out of budget is one of the uncounted ones. Any uncounted unmount keeps a
  forecast `too_complex`, even one that would be refused or would remove little.
- A forecast that hits a bug ends with the status `failed`, and the team's next one runs. So can a
  costly one, if the server has too little memory.
- A request may have 24 MiB, 100,000 mounts, 1,000 steps and paths of 4,096 bytes. So may a
  listing that's posted again, though a listing can be larger, and binds can nest a longer path.
  A mountinfo's 24 MiB are those of its request, and not of the table that it decodes to.
- A team may have 100 forecasts waiting (then 429), and keep 10,000, or 1 GiB of reports (then 409).
  That's only tested at submission, so forecasts that are waiting can take a team past 1 GiB.
- Forecasts don't expire. A key may delete its team's that are `done` or `failed`. Its delete of a
  waiting one gets 409 and changes nothing.
