# Notes

## Open questions
- **Is a table of exactly the cap listed?** The spec refuses what is "above the cap" and lists what
  is "under" it. It's listed.
- **Which group is an added mount counted under?** The group whose peers and slaves *received* it,
  since that's what multiplies a bind. A script can itself make more groups than could be printed,
  so one that it made has a line only when a step lands in it. What it receives as a slave is
  counted under its nearest master that has a line.
- **Linux or the spec, for an unmount?** On Linux, `umount -l` of a recursive bind can also take
  the source's submounts, and the spec says that exactly the added mounts go. The spec wins, so a
  forecast doesn't warn of that loss.
- **What if a count can't be worked out?** A script can double the *digits* of its count at every
  step, so no machine answers them all. Such a forecast says `too_complex`, with the exact counts of
  the steps that it reached. It never estimates.

## Rules that must always hold
1. Every count is the number of mounts that I would really get, however large it is.
2. A table above my cap is never built or listed. I'm told which step and groups are to blame.
3. An unbindable mount is never copied, and a private mount never receives a propagated copy.
4. Unmounting a bind that nothing has touched since removes exactly the mounts that it added.
5. My forecasts run in the order that I sent them, and another team's backlog doesn't hold them up.
6. A forecast that was accepted gets its answer, even after a crash.
7. No other team can see or change my forecasts, my cap or my keys.
