# Notes

## Open questions
None.

## Rules that must always hold
1. Every count is the number of mounts that I would really get, however large it is. Unless it
   undoes an untouched bind, an unmount removes just the mounts that Linux would. Both hold after a
   make too, even one that named more mounts than could ever be built. Symbolic links, and roots
   with different numbers of `/..`, are the accepted limits on this (README.md).
2. A table above my cap is never built or listed. I'm told which step and groups are to blame.
   A table within my cap is listed, unless the budget runs out.
3. An unbindable mount is never copied, and a private mount never receives a propagated copy. That
   goes for one that I've made so, until a later step changes it again.
4. Unmounting a bind that nothing has touched since removes exactly the mounts that it added.
5. My forecasts run in the order that I sent them, and another team's backlog doesn't hold them up.
6. A forecast that was accepted gets its answer, even after a crash.
7. No other team can see or change my forecasts, my cap or my keys.
8. A key can't delete a waiting forecast, or another team's.
9. A make adds, removes and moves no mount. It changes only those that it names, and the slaves of a
   group that it empties.
10. A host gets the same report whether I post its mountinfo or its table.
11. A mountinfo with a bad line is never forecast, even in part.
12. I'm told `above_cap` only when the result is certain to be above my cap, and no count is ever
    estimated.
13. In a new report, a cause without `by_totals` names a step that has mounts in the result.

## Other rules
### What's posted
- **Requests.** A request with both a `table` and a `mountinfo` gets a 400 whose `field` is
  `mountinfo`. With a script alone, that's `table`. A path has to be absolute, with no empty, `.` or
  `..` parts.
- **Sizes.** A request may have 24 MiB, 100,000 mounts, 1,000 steps and paths of 4,096 bytes. So may
  a listing that's posted again, though a listing can be larger, and binds can nest a longer path. A
  mountinfo's 24 MiB are those of its request, and its other limits apply to its decoded mounts.
- **Roots.** Mounts with the same deleted or namespace `root` show the same folder. No root that's
  plain or starts with `/..` shows it, and it holds no such root's folder, but `/a//deleted` does
  hold `/a/b//deleted`. A bind from inside one is counted, though Linux would refuse it. A bind from
  inside any root is listed in a form that can be posted, such as `/a/b//deleted`,
  `/net:[1]/b//deleted` or `/../a/b`. A root that starts with `/..` can't end in `//deleted`.
- **Reading a mountinfo.** Only a line feed ends a line, and empty lines are skipped. Single spaces
  separate its fields, and only the source may be empty. In the root, mount point and source, `\001`
  to `\177` are decoded, once, and any other backslash stands for itself. `propagate_from` gives the
  master, whether or not there's a `master` tag. The device numbers, the type, the last options and
  what follows them are ignored, and so is any tag that Linux never prints, such as `unbindable:1`.
  The root is the first mount at `/` whose parent is itself, or isn't in the text.
- **Bad lines.** Besides those that have run together, a line is bad if:
  - it lacks a field, or is a second root;
  - its sixth field isn't `rw` or `ro`, alone or followed by a comma and anything else. So an
    unescaped space in a mount point is refused, unless the next word is such a field. One in a
    source only cuts that label short;
  - it has one of `shared`, `master`, `propagate_from` and `unbindable` twice, or is unbindable as
    well as shared or a slave;
  - its id, parent or group isn't digits, or is too large for a table. A bare `shared` lacks its
    group.

  The 400 names one line, counting empty ones, even if several are bad. It names none if the text
  has no root, or too many mounts.

### Steps
- **Binds and moves.** As on Linux, a lookup starts at the root mount even if others are stacked on
  it, a mount that's attached to a shared one becomes shared, and a copy slips beneath a mount
  that's already there. A copy takes the propagation that its original has then, and a later make of
  one leaves the other.
- **Refusals.** A refused step's `refused` is `source_is_unbindable`, `not_a_mount_point`,
  `parent_is_shared` or `target_is_in_source`.
- **A make's target** is looked up as a bind's source is, so `/` is the root mount, and it has to be
  a mount point. A recursive kind also names what's covered or unbindable. A make isn't propagated.
- **A make's kinds.** `shared` gives a mount that isn't shared a new group, with the master that it
  had. `slave` makes a shared mount a slave of its group, and leaves any other alone. `private` and
  `unbindable` take a mount from its group and its master. `shared` and `private` make it bindable
  again.
- **An empty group.** When a group's last member is unmounted or leaves it, its slaves pass to its
  master, or have none. That includes a member that has just become its slave.
- **An unmount** takes the top mount at its path, with all that's inside it. Each of those also goes
  from the same folder on every receiver of its parent, wherever that is, unless something inside it
  there stays. What's stacked on it there, and stays, is lowered into its place. But an untouched
  bind's target means that bind, even if its own copies have covered that path. If another step has
  covered it, the unmount means whatever the path leads to.
- **A bind is touched** while any of its mounts has been unmounted or moved, or has a later step's
  mount in or on it, or while a later copy holds one of them together with the mount that the bind
  put it on. So merely binding from a bind doesn't touch it. It's touched for good once a later make
  names one of its mounts, or a mount that it put one of them on, even if that changes nothing. A
  refused make touches nothing.

### Reports
- **Groups.** A step's `groups` are only for what it adds, so a make has none, and `group` is null
  if the target isn't shared. An added mount is counted under the group whose peers and slaves
  receive it, even a posted one whose last member has gone. A group that the script made has a line
  only when a step lands in it, and what it receives as a slave is counted under its nearest master
  that has a line.
- **Numbers.** Posted mounts and groups keep their numbers. New ones take the lowest that the posted
  table didn't use, so the number of a posted one that has gone isn't used again.
- **The cause.** A mount belongs to the step that created it, whatever has moved or named it since,
  so a make is never the cause. If the posted mounts are above the cap by themselves and no step has
  any left, there's no cause. Finding the mounts that remain is too costly when some were unmounted
  and the copies hold millions of different ones. A cause that goes by the totals is the first step
  that added mounts and left the total above the cap for good, even if the posted mounts were
  already above it.
- **The budget** is a few seconds' work, 256 MiB of trees, nesting 5,000 deep and 48 MiB of steps
  and table. The step that runs out of it is uncounted. Any uncounted unmount keeps a forecast
  `too_complex`, even one that would be refused or would remove little. A result that's within the
  cap can use it up too. It allows about:
  - 12 binds of a shared root into itself (834 digits), or 500 of a folder onto itself;
  - 900 binds that each reach 50 mounts, or 200 that each reach 1,000;
  - 200 steps on a mount that has 100,000 others directly inside it. Moves of a large tree use it up
    earlier, so one of 90,000 mounts is listed after 20 moves, and not after 30;
  - 40 unmounts of a shared tree with 100,000 different mounts, and not even one that reaches a
    chain of 10,000 masters that each lose a mount;
  - on a tree of 100,000 different mounts, a dozen recursive makes that each undo the last, as
    `runbindable` and `rprivate` do, or 20 of `rslave` and `rshared` if the table is to be listed.

### The service
- **Turns.** Four forecasts run at once, and teams take turns. So when more than four are busy, a
  team's next forecast waits for at most one forecast of each of the others. A forecast that hits a
  bug ends as `failed`, and the team's next one runs.
- **Repeats.** A repeat waits its turn like any other, and is answered from the same team's work,
  while that team keeps a forecast of it. It's worked out again if a release has changed these
  rules, even while it waited. A forecast that's done keeps the report that it had, through any
  release.
- **Quotas.** Forecasts don't expire. A team may have 100 waiting (then 429), and keep 10,000, or
  1 GiB of reports (then 409). That's only tested at submission, so forecasts that are waiting can
  take a team past 1 GiB.
