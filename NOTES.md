# Notes

## Open questions about the spec
None.

## Rules that must always hold
1. Every box of an inner zone lies inside one box of the zone around it, with at least the margin on
   every side. Two boxes that only cover it together don't count.
2. A margin is never less than the robot needs to stop and reach, and never less than the site's floor.
3. No copy of the server accepts or delivers zones that break those two rules, and a controller only
   receives its own cell's.
4. The floor only falls when someone lowers it on purpose. A start that can't listen never changes it.
5. An edit is saved whole or not at all, and so is an approval with its revision. A refusal names each
   box that falls short, and by how much.
6. A cell's revision numbers only go up, one at a time, and its current revision is its highest.
7. No edit, revert or proposal replaces a revision that its engineer hasn't seen. A request only takes
   effect on the revision that it's based on, which has its number and, if it gave one, its hash.
8. Every accepted revision is kept as it was, with the engineer who made it, and holds at the floor
   that's stored with it.
9. A revert adds a revision with exactly the layout of the one that it names, from the same cell.
10. Once a cell is commissioned, it stays so, and each new revision is exactly a layout that one
    engineer proposed and a different one approved, even when requests race. There's no bypass, for
    an admin or for a cell whose controller is refused.
11. Every proposal is kept as it was, is decided at most once, and reaches no controller until it's
    approved.
12. A `layout_hash` depends on the whole layout and on nothing else.
13. A cell's id never comes to mean another cell.
14. Only a signed-in engineer changes a cell. A controller's key changes nothing.
15. The newest admin can shut out anyone else. No admin can shut out themselves or a later one.
    Admins rank in the order that they were added, whichever build added them.
16. No invitation code that existed when an admin was disabled ever lets anyone in afterwards.

**A restore limits some of these.** It undoes all that was done since the backup, so rules 4, 6, 8, 10
and 11 don't reach across it. A number can then stand for another layout, so rule 7 takes
`based_on_hash`. Rules 13 and 16 only survive a restore that follows README.md's steps.

## Other rules

### Layouts
- No part of a margin stands for a person's walking speed, so a site that needs one adds it to the
  speeds that it enters.
- Boxes have an area, and may overlap.
- A shortfall is measured against the outer box that comes closest to enclosing the box, on its
  tightest side. A tie goes to the first box, and to the first of min_x, min_y, max_x and max_y.
- In a revision's changes, a box is known by its zone and name, so a renamed one is removed and added.

### Fields
- A zone has 1 to 1,000 boxes, whose names differ. Those are compared exactly, unlike cells' names.
- A name has 1 to 100 characters, a note has up to 2,000, and a reason has 1 to 2,000. A whole request
  has up to 4,000,000 bytes.
- Numbers are whole. Coordinates are within 1,000,000,000 mm of the origin, and the reach and the floor
  go from 0 to that. Speeds and stopping times go from 0 to 1,000,000.
- A bad field gets 400, which names it, before the cell or the revision is looked for. That includes a
  NUL in a cell's or a box's name, a note, a reason or a key's label. For swapped speeds, the field is
  `layout.parameters.slowdown_speed_mm_per_s`.

### Cells and revisions
- Cells can't be renamed or deleted, and their ids may have gaps.
- An edit that changes nothing is still a new revision, and so is a revert to the current one.
- A request whose `based_on_hash` is wrong is told to read the cell again, even if its `based_on` is
  wrong too.
- A revert without a note gets an empty one. It's stored at today's floor, so its margins may differ
  from the old revision's.
- `reverted_to` is the number that was asked for, even if that revision was a revert too. An edit or a
  proposal that repeats an old layout doesn't get it.
- A controller whose zones miss a raised floor gets 409 `needs_revision`, with the shortfalls, until
  the cell has a revision that holds.

### Signing off
- A direct edit to a commissioned cell gets `needs_sign_off` even if it's stale or falls short.
- Commissioning a cell again gets 409 `stale` unless it names the current revision, and never changes
  who is recorded. A cell that misses today's floor can be commissioned. Its open proposals stay open.
- Each cell's proposals are numbered from 1, and a refused one uses no number. Several may be open,
  even with the same layout. A new revision supersedes them even if it changes nothing.
- A proposal whose author is disabled, or that misses today's floor, stays open and can be rejected.

### Accounts and keys
- A registry serves one site. Every engineer may work on every cell. Any one of them may make or
  revoke its keys, even if it's commissioned. The admin is an engineer too.
- A cell may have several keys, so that one can be replaced without a pause.
- The password for a key or an approval is checked before the cell or the proposal is looked for.
- An invitation works once, within a week, and inviting the same name again replaces it. The admin
  could use its code, so an engineer whose code doesn't work should say so.
- Disabling an admin who is already disabled ends every unused invitation again. An ended code is
  answered as an unknown one is. Disabling an ordinary engineer ends nobody else's invitation.
- Engineers are never removed or renamed, and nobody can reset another's password. One who forgets
  theirs is disabled, and invited under a new name.
- A login lasts 30 days, and an engineer's 21st ends the one that they've used least recently.
- While someone keeps guessing an engineer's password from a private network, the engineer's own
  logins from there may get 429. Sessions and controllers' keys keep working.

### Starting
- The server doesn't start without MARGIN_FLOOR_MM.
- A start that can't listen adds no admin, but may already have upgraded the tables.
- If a start finds two admins with the same rank, it ranks all of them again, by what the clock said
  when each was added. That's the order of `GET /engineers`.
