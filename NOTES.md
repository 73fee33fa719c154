# Notes

## Open questions about the spec
None.

## Rules that must always hold
1. Every box of an inner zone lies inside one box of the zone around it, with at least the margin on
   every side.
2. A margin is never less than the robot needs to stop and reach, and never less than the floor.
3. An edit is saved whole or not at all. A refusal names each box that falls short, and by how much.
4. A controller only receives zones that passed those checks, and only its own cell's.
5. A cell's revision numbers only go up, one at a time, and its current revision is its highest.
   Nobody's edit overwrites one that they haven't seen. Across a restore, that takes `based_on_hash`.
6. Every accepted revision is kept as it was, with the engineer who made it, and holds at the floor
   that's stored with it.
7. Only a signed-in engineer changes a cell. A controller's key changes nothing.
8. The newest admin can shut out anyone else. No admin can shut out themselves or a later one.
   Admins rank in the order that they were added, whichever build added them.
9. No invitation code that existed when an admin was disabled ever lets anyone in afterwards.
10. No copy of the server accepts or delivers zones that miss the site's floor, and the floor only
    falls when someone lowers it on purpose.
11. A `layout_hash` depends on the whole layout and on nothing else.
12. Once a cell is commissioned, it stays so, and each new revision is exactly a layout that one
    engineer proposed and a different one approved, even when requests race. There's no bypass, for
    an admin or for a cell whose controller is refused.
13. A proposal reaches no controller until it's approved, and never replaces a revision other than
    the one it's based on.
14. Every proposal is kept as it was, and is decided at most once. Its approval and its revision are
    saved together or not at all.
15. A revert's revision has exactly the layout of the revision that it names, from the same cell.
16. Going back only adds to the history, and never replaces a revision that the engineer hasn't seen.
    Across a restore, that takes `based_on_hash` too.
17. After a restore by README.md's steps, a cell's id never comes to mean another cell.
18. A request with `based_on_hash` only takes effect on a revision with that hash.
19. A start that can't listen never changes the floor.

## Other rules
- A margin is the distance that the robot covers while it stops, rounded up, plus the reach allowance,
  or the floor if that is more. No term stands for a person's walking speed, so a site that needs one
  adds it to the speeds that it enters.
- A gap uses the speed of the outer zone of its pair, so the stop zone has no speed.
- The floor is the site's, and not a cell's. No request can change it.
- A start that can't listen adds no admin, but may already have upgraded the tables.
- A restore brings back the backup's floor, until a start raises it.
- The history needn't stand up to whoever has DATABASE_URL.
- Boxes are flat rectangles with an area, and may overlap. A gap of exactly the margin is enough.
- Two outer boxes that only cover an inner box together don't enclose it.
- A zone has 1 to 1,000 boxes, whose names differ. Those are compared exactly, unlike cells' names.
  Names have 1 to 100 characters, and a note has up to 2,000. A whole request has up to 4,000,000
  bytes.
- A NUL in a cell's or a box's name, a note, a reason or a key's label is a bad field. It gets 400,
  naming that field.
- Numbers are whole, and a fraction gets 400. Coordinates are within 1,000,000,000 mm of the origin,
  and the reach and the floor go from 0 to that. Speeds and stopping times go from 0 to 1,000,000.
- A new cell or an edit whose slowdown speed is above its warning speed gets 400, with the field
  `layout.parameters.slowdown_speed_mm_per_s`. Equal speeds are fine. Such a revision that's already
  stored is still read and delivered, until an edit replaces it. A revert to it gets that 400 too.
- A shortfall is measured against the outer box that comes closest to enclosing the box, on its
  tightest side. A tie goes to the first box, and to the first of min_x, min_y, max_x and max_y.
- The server doesn't start without MARGIN_FLOOR_MM. A controller whose zones miss a raised floor gets
  409 `needs_revision`, with the shortfalls, until the cell has a revision that holds.
- An edit that changes nothing is still a new revision, and so is a revert to the current one.
- A revert's revision has its caller as its author, and the note that was sent, or an empty one. It's
  checked as an edit would be today, and stored at today's floor, so its margins may differ from the
  old revision's.
- A commissioned cell only goes back by a proposal, even to a revision that was signed off. That gets
  no `reverted_to`.
- `reverted_to` is the number that was asked for, even if that revision was a revert too. No other
  revision has it, even one that repeats an old layout.
- A revert with a bad field gets 400 before its revision is looked for. Unlike an edit, a stale one
  gets `stale` even if the cell is commissioned or the old speeds are swapped.
- A direct edit to a commissioned cell gets `needs_sign_off` even if it's stale or falls short. A bad
  field, including swapped speeds, still gets 400. A repeat under the `Idempotency-Key` of an edit
  that was saved before the commissioning gets its first reply, and saves nothing.
- A request whose `based_on_hash` is wrong is told to read the cell again, even if its `based_on` is
  wrong too. No hash matches a revision that the server can't read.
- Commissioning a cell again gets 409 `stale` unless it names the current revision, and never changes
  who is recorded. A cell that misses today's floor can be commissioned. Its open proposals stay open.
- Each cell's proposals are numbered from 1, and a refused one uses no number. Several may be open,
  even with the same layout. Any new revision supersedes those that are undecided, even if it changes
  nothing, and a superseded one can't be rejected.
- A proposal on an uncommissioned cell needs a second engineer too.
- A proposal's `margins_before` goes by today's floor, and not by the one that its revision was saved at.
- An approval's password is checked before the cell or the proposal is looked for, as for a key.
- A proposal whose author is disabled, or that misses today's floor, stays open and can be rejected.
- A reason has 1 to 2,000 characters.
- In a revision's changes, a box is known by its zone and name, so a renamed one is removed and added.
- Cells can't be renamed or deleted, and their ids may have gaps.
- A registry serves one site. Every engineer may work on every cell. Any one of them may make or
  revoke its keys, even if it's commissioned. The admin is an engineer too.
- A cell may have several keys, so that one can be replaced without a pause. A key works until it's
  revoked, even if whoever made it is disabled.
- An invitation works once, within a week, and inviting the same name again replaces it. The admin
  could use its code, so an engineer whose code doesn't work should say so.
- Disabling an admin, even one who is already disabled, ends every unused invitation, whoever issued
  it. An ended code is answered as an unknown one is, and the name can be invited again. Disabling an
  ordinary engineer ends nobody else's invitation.
- An upgrade from a build that didn't record when an admin was disabled ends every unused invitation
  on a site where one may have been, even harmless ones.
- If a start finds two admins with the same rank, it ranks all of them again, by what the clock said
  when each was added. That's the order of `GET /engineers`.
- Engineers are never removed or renamed, and nobody can reset another's password. One who forgets
  theirs is disabled, and invited under a new name.
- A login lasts 30 days, and an engineer's 21st ends the one that they've used least recently.
- While someone keeps guessing an engineer's password from a private network, the engineer's own
  logins from there may get 429. Sessions and controllers' keys keep working.
