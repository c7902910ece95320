# Reviews
Nothing below is still open. The bug is fixed, and so are questions 1, 2 and 3, and the verdict of
the worst blowups in 5. The owner has settled the rest, and the behavior that they describe stays.

## 2027-01-07, at 3694d27
One small bug, in reading a damaged mountinfo. No wrong count was found for a well-formed host.

### What was tried
All of it went through the built server.
- About 100,000 random hosts and scripts of up to 60 steps, half of them as mountinfo, against a
  second model that builds every mount. Totals, refusals, the cause's step and tables all agreed.
  That model follows NOTES.md and knowledge of the kernel. No running kernel was compared.
- 12,000 scripts of up to 1,000 steps, with no limit on their size. None failed or took 5 seconds.
- Hosts of up to 100,000 mounts, a stack of 100,000, nesting 2,048 deep, and reports of 45 MiB.
- About 60 odd texts and bodies: escapes, numbers, missing fields, line endings, a text cut short or
  sent twice, and a real mountinfo. README.md's commands were run too.
- Strangers and keys on each other's routes, repeats under five caps, eight callers at once, a team
  that leaves with a backlog, and a kill and a restart while busy.

### Bugs
**1. A mountinfo line that lacks its options is forecast, without its first tag.** Linux never prints
such a line, so it takes a text that was edited or generated. With a cap of 5, post this and rbind
`/` on `/b`:

    1 1 0:1 / / rw shared:1 - ext4 d rw
    2 1 0:1 / /a shared:1 - ext4 d rw

- Right: 400, with `mountinfo: line 2: it lacks a field`. NOTES.md says that a line which lacks a
  field is bad, and its rule 11 that such a text is never forecast. The same line with no tag does
  get that 400.
- Seen: 202, and then `within_cap` with a total of 4, and `/a` listed as private. With `rw` put
  back it's `above_cap`, with 6. With `unbindable` as that tag, a bind of `/a` is counted and not
  refused.

### For the owner to decide
These follow NOTES.md, but could hurt a user. Each was seen.
1. **Should a mountinfo whose lines have run together be refused?** All that follows a line's last
   options is ignored. So if the line feeds have become spaces, as with an unquoted `$(cat …)`, or a
   literal `\n`, the host is read as its first mount alone. With a cap of 5,000, case 1 of the
   mountinfo ticket and four rbinds of `/` on `/h0` to `/h3` are `above_cap`, with 5,418. Run
   together they're `within_cap`, with 1,806. Only `posted` shows it.
2. **Should a root such as `/..` be accepted?** Linux prints one for a cgroup mount seen from inside
   a cgroup namespace. `25 22 0:6 /.. /sys/fs/cgroup rw - cgroup2 cgroup2 rw` gets the whole host a
   400, though README.md says that a mountinfo needs no changes.
3. **Should a report say when its cause goes by the totals alone?** Post a private `/big` with
   19,997 private mounts in it, under a cap of 20,100. Rbind it on `/tmp1`. Then 200 times rbind it
   on `/cN` and bind `/x` on `/cN/own`. Last, unmount `/tmp1`. The report is an ordinary `above_cap`
   that blames step 1, all of whose mounts have gone. With 10 in place of 200, it blames step 2.
4. **Should a cause leave out groups whose mounts have gone?** Post a private root, `/a` and `/d` in
   group 1, and `/b` and `/c` in group 2 with the master 1. Under a cap of 6, bind `/x` on `/a/m`
   and unmount `/b/m`. The cause has group 2 with an `added` of 2, though neither is left.
5. **Should a modest result ever be `too_complex`?** 1,000 binds that each reach 50 peers would make
   50,051 mounts, and stop after step 932. 1,000 plain unmounts on a host of 90,000 stop after 215.
   The worst blowups get that verdict too, and not `above_cap`, as with 13 rbinds of a shared root.
   So a CI script has to treat all but `within_cap` as a failure.
6. **Should a report warn when Linux's unmount would take more?** On case 1's host, rbind `/dev` on
   `/chroot/dev` and unmount it. The total is 3, as the spec asks. A real `umount -l` would take the
   host's `/dev/pts` too, which the forecast only shows once another step has touched the bind.
7. **Should waiting forecasts count toward the 1 GiB quota?** It's only tested at submission. 40
   requests of under 2 KB, sent together, left a team with 1.7 GiB of reports. Anyone who can reach
   the server can sign up and send 100.

## 2027-01-07, again, at 26b52b0
No new bug. The code is as it was for the review above, and its bug is still there.

### What was tried
This review looked where that one didn't, and all of it went through the built server.
- 73,000 random hosts and scripts, against another model that builds every mount, for the rest of a
  report: each step's `groups`, `receivers` and `removed`, `peak`, the cause's groups, and which
  numbers mounts and groups get. All agreed. These scripts never unmount a bind's target, and no
  running kernel was compared.
- 2,400 bodies, about 400 of them odd or damaged, sent to this release and to the one before
  mountinfo. Each that has a `table`, and no `mountinfo`, got the same answer from both.
- Upgrades from four earlier releases, each killed with 63 forecasts waiting. Those, and later
  repeats, got today's answers. The 400 that were done kept their reports.
- The data folder: each file cut short, damaged or missing, a second server on it, a link to it,
  20 seconds in which its files couldn't grow, and eight kills during one forecast.
- Memory: four of the costliest forecasts at once with `STET_MEMORY=3G`, beside up to 40 callers with
  large polls or posts. Every forecast was answered. Some of those requests got 503, or 500 with
  `unsure`, which is the server library holding off callers.
- Counts of 3,500 digits, steps with 96,000 groups, long chains of masters and of copies, and a
  container host of 1,000 pods.
- All three quotas, paging while deleting, idempotency keys, a name that's used again after its team
  has left, and twelve busy teams taking turns.

### For the owner to decide
Each was seen. They're numbered on from the seven above.

8. **Should `within_cap` go to a script that passes the cap on its way?** With a cap of 5, rbind a
   shared root on `/a` to `/e`, and unmount those in reverse. It's `within_cap`, with a total of 1
   and a `peak` of 3,263,442. README.md says to look at `peak`, but a CI script that goes by the
   verdict would pass a script that a real host couldn't get through.
9. **Should a report show a path that isn't the mount that was meant?** Any path is taken to be a
   folder, with no links. Post a private root with a shared `/run`, and rbind `/run` on `/run/a`,
   `/run/b` and `/run/c`. The total is 43. Spelled `/var/run`, which is a link to it on most hosts,
   it's 9. So it is if the mount is `/my disk`, and the script has `/my\040disk`, copied from the
   mountinfo. The only sign is a `group` of null. README.md mentions neither.
10. **Should a forecast that's short of memory say so?** With `STET_MEMORY=768M`, 1,000 binds of `/a`
    on itself under a shared root end as `failed`, with no report or reason. With 1G they're
    `too_complex`. README.md asks for 3 GB, where this wasn't seen, but NOTES.md gives only a bug as
    the meaning of `failed`.
11. **Should a few moves of a large tree use up the budget?** This adds to question 5. Post a private
    `/m0` with 90,000 mounts in it, under a cap of 100,000, and move it to `/m1`, then `/m2`, and so
    on. 20 moves are listed. 30 are `too_complex`, with a total of 90,002, where NOTES.md suggests
    about 200 steps for such a mount.
12. **Should the server start when its journal has been cut short?** Kill it with 40 forecasts done,
    and cut the journal to half, as a broken copy would. It starts, and 20 of them get 404. The log
    only says that an incomplete line was removed. That's the store's way, and no kill alone lost
    anything.
