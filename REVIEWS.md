# Reviews

## 2027-01-07, at "Show how to go back in README.md"
One small bug was found. Nothing that was tried lost a revision, got zones that fall short to a
controller, or let a caller do what they may not.

### What was tried
All of it ran against real servers on Postgres, often two on one database.
- A gap of exactly the margin and a millimeter less. Fractions, exponents, huge numbers, and repeated
  or unknown fields. Odd text in names and notes, with its hash. Odd ids and cursors.
- The largest layouts, which took under a second to edit or revert to. A cell with 3,001 revisions,
  and paging through those, 230 proposals and 497 cells.
- 100 callers at once, adding, editing, reverting and proposing. Reused idempotency keys.
- 12 `kill -9`s during 1,457 edits and reverts that were retried under their keys. Each was saved once.
  Dropped database connections. A real `pg_dump` and `pg_restore`.
- An engineer who is disabled, logs out or changes their password in the middle of an edit, a revert,
  an approval or making a key. A join that races the disabling of an admin. Replacing an admin.
- Raising and lowering the floor under a running copy. Strangers who guess keys and passwords.

Upgrading from an older build wasn't tried.

### Bugs
1. **Minor: a NUL in a note isn't refused first, as other bad fields are.** Nothing is saved either way.
   - Input: on a cell at revision 1, `POST /cells/:id/revisions/9/revert` with
     `{"based_on": 1, "note": "a\u0000"}`. Or an edit with that note, on a commissioned cell.
   - Right answer: 400 for both. NOTES.md says that a note can't have a NUL, that "a revert with a bad
     field gets 400 before its revision is looked for", and that on a commissioned cell a bad field
     "still gets 400". The same revert with a note of 2,001 characters does get 400.
   - What it did: 404 for the revert, and 409 `needs_sign_off` for the edit. Where a NUL does get 400,
     the reply is "a value is invalid", and names no field.

### For the owner to decide
These follow from gaps that README.md or NOTES.md names. Each was seen, and could hurt someone.
1. **After a restore, a change can replace a revision that its engineer never saw,** despite rules 5
   and 16. A backup has revision 1, and Bob reads revision 2. The backup is restored, and Ann saves a
   reach of 400 as a new revision 2. Bob reverts to 1 with `based_on` 2, and gets 201, so the reach is
   200 again. An edit gets through too. README.md warns that numbers are reused, but only gives advice
   for controllers. Should a change also be able to name the `layout_hash` that it's based on?
2. **A restore loosens the site, and the server carries on.** A revoked key pulled zones again, a
   disabled engineer's old session worked, a commissioned cell took a direct edit, and the floor went
   from 150 back to 100. The only sign is one line in the log. Should it wait for someone to confirm?
3. **One admin can sign off their own change, and the history can hide that.** "admin" invited "аdmin",
   with a Cyrillic а, used its code, and approved their own proposal on a commissioned cell. Its author
   and approver then read the same. Second accounts are a known limit, but README.md only warns of
   look-alike names for cells.
4. **A stored revision with swapped speeds is delivered, and nothing marks it.** One that was written by
   SQL, with speeds of 250 and 2,000, had an outer gap of 300 mm, where the faster speed needs 800. It
   was pulled, showed no shortfalls, and could be commissioned. A site that has such a revision from an
   older build isn't told.
5. **A commissioned cell has no quick way back.** A revert gets 409 `needs_sign_off`, on just the cells
   where a bad change matters most. This is open question 1 in NOTES.md.
6. **Any one start sets every cell's floor, even a start that fails.** A copy with MARGIN_FLOOR_MM=1500
   exited because its port was in use, and left the site's floor at 1,500. A floor of 1,001 was enough
   for the example's controller to get 409 from a copy that was already running. The other way, a
   LOWER_FLOOR_FROM_MM that was left set undid a later raise, with only an `info` line in the log.
7. **Someone who has left can still read a cell's zones,** with a key that they made before they were
   disabled. That lasts until the key is revoked, and "Replacing an admin" doesn't mention keys.

### Noticed
- On `stet run`'s development build, 2 of 16 simultaneous edits with the largest layout got 500 for
  going over the request's CPU limit, and weren't saved. On `stet build`'s, all 96 such edits succeeded.

## 2027-01-07, again, at "Say in README.md which parts of signing off and of the hash are only tested"
This looked where the review above didn't. The code is the same, so that one's bug and gaps still
stand. One more small bug was found, in upgrading. Nothing that was tried lost a revision, or got a
controller zones that fall short or aren't its cell's.

### What was tried
All of it ran against `stet build`'s server on Postgres 15.
- Upgrading from each of the five older builds that finished a ticket, with revisions, keys, sessions,
  invitations and idempotency keys from before. Starting each old build again afterwards. Leaving three
  of them running through the upgrade, and having them edit a cell that had just been commissioned.
- 4,581 sign-offs on 40 cells through two servers, while eight starts raised the floor. 150 more while
  a third of the database's replies to commits were lost. Each was saved once, and pulled.
- A database that goes silent, and another program that holds a cell's lock. Four first starts at once.
- The largest replies: refusals with 2,000 shortfalls, and proposals that rename all 3,000 boxes.
  A cell with 6,000 sign-offs, one with 10,000 edits, and 6,000 cells. Saving didn't slow down.
- Keys' labels, and their limit of 1,000 a cell. Odd engineers' names, expired invitations, the 21st
  login, an ADMIN_NAME or ADMIN_PASSWORD that can't be used, and the settings for a proxy.
- Guessing a password through approvals, and approving while a stranger guesses at the login. Pulls
  during 900 half-sent requests, and during a flood of logins.
- Restoring a backup with and without marking it as a copy. README.md's commands, as they're written.

Other versions of Postgres, a real proxy or pooler, and a failover weren't tried.

### Bugs
1. **Minor: on a site upgraded from an early build, the newest admin can't shut out an older one.**
   - Input: on the build at 5d20f32 or f86f854, start with ADMIN_NAME=admin, and then with
     ADMIN_NAME=admin2, as 5d20f32's NOTES.md says to for a lost password. Upgrade. As admin2, send
     `POST /engineers/:id/disable` with admin's id.
   - Right answer: 204. Rule 8 in NOTES.md says that "the newest admin can shut out anyone else", and
     README.md's "Upgrading" gives no exception.
   - What it did: 403 `outranked`. The old admin could still log in and invite engineers, and the
     upgrade logged no warning. Starting with a third ADMIN_NAME gets around it, as the message of
     commit 2ea49f2 says.

### For the owner to decide
Each was seen. The first two add to gaps 1 and 2 above.
1. **After a restore, an edit can land on a different cell.** Cells' ids are reused too, and README.md
   doesn't say so. "Paint" was added as cell 2 after the backup. After the restore, a new cell "Grind"
   got id 2. An edit meant for Paint, sent to `/cells/2/revisions` with `based_on` 1, got 201 and replaced
   Grind's layout. The reply doesn't name the cell. Should a cell's id never be used twice?
2. **After a restore, a used invitation code works again.** Bob joined after the backup, and the admin
   who had invited him was disabled. After the restore, his code set a new password, which logged in as
   "bob", despite rule 9. Running `update st_origin set is_copy = true` before the first start ended
   that code and the old sessions, and controllers' keys kept working. The log's warning gives that
   step, but README.md's advice on restoring doesn't. Should it?
3. **Edits that are stuck on one cell can hold up other cells' controllers.** Another program held one
   cell's row lock, and 14 edits waited for it. Another cell's pull then took 10 s, until the lock was
   freed, and so did its edit. With a longer lock, a pull took 28 s. That was with keys that hadn't been
   used yet. One that had just been used wasn't held up, and with 8 edits waiting nothing else was.
   Does a pull need a time limit that it can count on?
4. **A refused edit can be saved when it's repeated under its `Idempotency-Key`.** One got 422 at a floor
   of 1,500. After the floor was lowered, the same request with the same key got 201. README.md says
   that a repeat "gets its first reply", which is only true of one that was saved. Which should change?
