# Reviews

## 2027-01-07, at "Show how to go back in README.md"
One small bug was found. Nothing that was tried lost a revision, got zones that fall short to a
controller, or let a caller do what they may not.

### What was tried
All of it ran against real servers on Postgres, often two on one database.
- A gap of exactly the margin and a millimeter less. Fractions, exponents, huge numbers, and repeated
  or unknown fields. Odd text in names and notes, with its hash. Odd ids and cursors.
- The largest layouts, which took under a second to edit or revert to. A cell with 3,001 revisions,
  and paging through those, 230 proposals and 497 cells.
- 100 callers at once, adding, editing, reverting and proposing. Reused idempotency keys.
- 12 `kill -9`s during 1,457 edits and reverts that were retried under their keys. Each was saved once.
  Dropped database connections. A real `pg_dump` and `pg_restore`.
- An engineer who is disabled, logs out or changes their password in the middle of an edit, a revert,
  an approval or making a key. A join that races the disabling of an admin. Replacing an admin.
- Raising and lowering the floor under a running copy. Strangers who guess keys and passwords.

Upgrading from an older build wasn't tried.

### Bugs
1. **Minor: a NUL in a note isn't refused first, as other bad fields are.** Nothing is saved either way.
   - Input: on a cell at revision 1, `POST /cells/:id/revisions/9/revert` with
     `{"based_on": 1, "note": "a\u0000"}`. Or an edit with that note, on a commissioned cell.
   - Right answer: 400 for both. NOTES.md says that a note can't have a NUL, that "a revert with a bad
     field gets 400 before its revision is looked for", and that on a commissioned cell a bad field
     "still gets 400". The same revert with a note of 2,001 characters does get 400.
   - What it did: 404 for the revert, and 409 `needs_sign_off` for the edit. Where a NUL does get 400,
     the reply is "a value is invalid", and names no field.

### For the owner to decide
These follow from gaps that README.md or NOTES.md names. Each was seen, and could hurt someone.
1. **After a restore, a change can replace a revision that its engineer never saw,** despite rules 5
   and 16. A backup has revision 1, and Bob reads revision 2. The backup is restored, and Ann saves a
   reach of 400 as a new revision 2. Bob reverts to 1 with `based_on` 2, and gets 201, so the reach is
   200 again. An edit gets through too. README.md warns that numbers are reused, but only gives advice
   for controllers. Should a change also be able to name the `layout_hash` that it's based on?
2. **A restore loosens the site, and the server carries on.** A revoked key pulled zones again, a
   disabled engineer's old session worked, a commissioned cell took a direct edit, and the floor went
   from 150 back to 100. The only sign is one line in the log. Should it wait for someone to confirm?
3. **One admin can sign off their own change, and the history can hide that.** "admin" invited "аdmin",
   with a Cyrillic а, used its code, and approved their own proposal on a commissioned cell. Its author
   and approver then read the same. Second accounts are a known limit, but README.md only warns of
   look-alike names for cells.
4. **A stored revision with swapped speeds is delivered, and nothing marks it.** One that was written by
   SQL, with speeds of 250 and 2,000, had an outer gap of 300 mm, where the faster speed needs 800. It
   was pulled, showed no shortfalls, and could be commissioned. A site that has such a revision from an
   older build isn't told.
5. **A commissioned cell has no quick way back.** A revert gets 409 `needs_sign_off`, on just the cells
   where a bad change matters most. This is open question 1 in NOTES.md.
6. **Any one start sets every cell's floor, even a start that fails.** A copy with MARGIN_FLOOR_MM=1500
   exited because its port was in use, and left the site's floor at 1,500. A floor of 1,001 was enough
   for the example's controller to get 409 from a copy that was already running. The other way, a
   LOWER_FLOOR_FROM_MM that was left set undid a later raise, with only an `info` line in the log.
7. **Someone who has left can still read a cell's zones,** with a key that they made before they were
   disabled. That lasts until the key is revoked, and "Replacing an admin" doesn't mention keys.

### Noticed
- On `stet run`'s development build, 2 of 16 simultaneous edits with the largest layout got 500 for
  going over the request's CPU limit, and weren't saved. On `stet build`'s, all 96 such edits succeeded.
