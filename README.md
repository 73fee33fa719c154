# Cell Zone Configuration Registry

This service keeps the safety zones of a site's robot cells, and refuses any change that would leave
a robot too little room to stop. Engineers edit the zones over HTTP, and each cell's controller pulls
the latest ones with its own key. Every accepted revision is kept in Postgres, so a site can see who
changed what. Once a cell is commissioned, a second engineer has to sign off each change.

A cell has three zones, one inside another. Each is a set of boxes on the floor plan, in millimeters.
- The **warning zone** is the outermost. Someone who enters it lights a beacon.
- The **slowdown zone** is inside that. Someone who enters it cuts the robot's speed.
- The **stop zone** is the innermost. Someone who enters it halts the arm.

Each box of an inner zone has to lie inside one box of the zone around it, with at least a *margin* on
every side. The margin is how far the robot moves while it stops, plus an allowance for reach. It's
never less than the site's own minimum, which is called the *floor*. With speeds in mm/s and times in ms:

    margin = max(floor, ceil(top speed in the outer zone × stopping time / 1000) + reach)

So the warning and slowdown zones each have a speed, and the stop zone has none. The slowdown speed may
equal the warning speed. If it's higher, the speeds count as *swapped*, and are refused. A cell's zones,
speeds, stopping time and reach make up its *layout*, which is always saved as one unit.

Start with [Getting started](#getting-started). The rest covers
[an engineer's daily work](#an-engineers-daily-work), [controllers](#what-a-controller-should-do),
[looking after a site](#looking-after-a-site), the [routes](#routes), and
[what's proved](#whats-proved-and-what-isnt). NOTES.md has the rules that must always hold, and the limits.

## Getting started
You need an empty database on Postgres 14 or later, with its address in DATABASE_URL. Build the server
with `stet build`, and start it with a first admin and a floor:

```sh
export ADMIN_NAME=admin ADMIN_PASSWORD='choose a long secret' MARGIN_FLOOR_MM=100
tmp/main
```

It creates its tables and the admin, and listens on 127.0.0.1:8080 unless HOST or PORT is set.

Run the examples in order, in a second shell. They need bash, python3, and curl 7.82 or later. This one
does the main job. It logs in, adds a cell, and pulls its zones as its controller:

```sh
field() { python3 -c "import json, sys; print(json.load(sys.stdin)['$1'])"; }
api() { curl -s "127.0.0.1:8080$2" -H "Authorization: Bearer $1" ${3:+--json} ${3:+"$3"}; }

TOKEN=$(curl -s 127.0.0.1:8080/login --json '{"name": "admin", "password": "choose a long secret"}' | field token)
LAYOUT='{
  "parameters": {"warning_speed_mm_per_s": 2000, "slowdown_speed_mm_per_s": 250,
                 "stopping_time_ms": 300, "reach_mm": 200},
  "zones": {
    "warning":  [{"name": "aisle", "min_x": 0, "min_y": 0, "max_x": 6000, "max_y": 6000}],
    "slowdown": [{"name": "fence", "min_x": 1000, "min_y": 1000, "max_x": 5000, "max_y": 5000}],
    "stop":     [{"name": "arm", "min_x": 2000, "min_y": 2000, "max_x": 4000, "max_y": 4000}]}}'
api $TOKEN /cells '{"name": "Welding", "layout": '"$LAYOUT"'}'
KEY=$(api $TOKEN /cells/1/keys '{"label": "PLC", "password": "choose a long secret"}' | field key)
api $KEY /controller/zones
```

## An engineer's daily work

### Editing a cell
An edit sends the whole new layout. If that holds, it becomes the cell's next revision. This one brings
the arm's box too close to the fence, so it's refused with 422, and nothing is saved:

```sh
SEEN=$(api $TOKEN /cells/1 | field layout_hash)
api $TOKEN /cells/1/revisions '{"based_on": 1, "based_on_hash": "'$SEEN'", "layout": '"${LAYOUT/4000/4750}"'}'
```

```json
{"error": "A box falls short of its margin.", "code": "shortfall", "shortfalls": {"slowdown": [], "stop": [
  {"box": "arm", "nearest_box": "fence", "side": "max_x", "margin_mm": 275, "shortfall_mm": 25}]}}
```

### Saying which revision you saw
An edit, a revert, a proposal and a commissioning name the current revision as `based_on`. **Send the
`layout_hash` that you read with it too, as `based_on_hash`,** as the edit above does.

If the hash isn't the current revision's, a request gets 409 `stale`, just as for a wrong number, and
you have to read the cell again. A right hash doesn't excuse a wrong number. Anything but 64 lowercase
hex digits gets 400, even a null.

The field is optional, but without it only the number is checked. After a restore, a number can stand
for another layout, so such a request can replace or commission a revision that you never saw.

### Going back
To undo a change, name the revision to go back to, with the current one as `based_on`. Here a second
cell gets a longer reach as revision 2, and then goes back to revision 1:

```sh
api $TOKEN /cells '{"name": "Painting", "layout": '"$LAYOUT"'}'
api $TOKEN /cells/2/revisions '{"based_on": 1, "layout": '"${LAYOUT/'"reach_mm": 200'/'"reach_mm": 205'}"'}'
api $TOKEN /cells/2/revisions/1/revert '{"based_on": 2, "note": "tool taken off"}'
```

```json
{"id": 2, "revision": 3, "margins": {"slowdown_mm": 800, "stop_mm": 275}}
```

Revision 3 has revision 1's parameters and zones, and the controller gets it on its next pull. The
history shows it with your name and note, and with `reverted_to` 1. Revision 2 is kept.

A well-formed revert gets the first of these that applies. So an old layout is checked again, just as
if it had been sent as an edit:

| Refusal | If |
|-|-|
| 404 | The cell or the revision is unknown |
| 409 `stale` | `based_on` isn't the current revision, or `based_on_hash` isn't its hash |
| 400 | The layout is from an older build, and its slowdown speed is above its warning speed |
| 409 `needs_sign_off` | The cell is commissioned. Fetch the old revision, and propose its `layout` |
| 422 `shortfall` | The layout misses today's floor |

### Signing off a change
Commission the cell at the revision that you've checked. That can't be undone, and a direct edit or a
revert then gets 409 `needs_sign_off`, even from an admin. So propose the change, here a longer reach:

```sh
api $TOKEN /cells/1/commission '{"based_on": 1}'
LONGER=${LAYOUT/'"reach_mm": 200'/'"reach_mm": 201'}
api $TOKEN /cells/1/proposals '{"based_on": 1, "note": "longer tool", "layout": '"$LONGER"'}'
```

The controller still gets revision 1. Another engineer has to approve it, so invite one:

```sh
CODE=$(api $TOKEN /engineers '{"name": "bob"}' | field code)
curl -s 127.0.0.1:8080/join --json '{"code": "'$CODE'", "password": "a secret of his own"}'
BOB=$(curl -s 127.0.0.1:8080/login --json '{"name": "bob", "password": "a secret of his own"}' | field token)
```

Bob reads its `changes`, and compares its `margins` of 801 and 276 with `margins_before`. He approves
it with his password and the hash of what he read, and the controller gets revision 2:

```sh
REVIEWED=$(api $BOB /cells/1/proposals/1); echo "$REVIEWED"
HASH=$(echo "$REVIEWED" | field layout_hash)
api $BOB /cells/1/proposals/1/approve '{"password": "a secret of his own", "layout_hash": "'$HASH'"}'
api $KEY /controller/zones
```

Any engineer, including its author, could have rejected it with a `reason` instead. A proposal is
`open` until it's `approved` or `rejected`, or until another revision makes it `superseded`. To go on
with a superseded change, propose it again from the new revision. A cell that isn't commissioned takes
proposals too, and they also need a second engineer.

A wrong password gets 403 `bad_password`. After that, an approval gets the first of these that applies:

| Refusal | If |
|-|-|
| 409 `not_open` | The proposal isn't open |
| 403 `own_proposal` | The approver proposed it |
| 409 `hash_mismatch` | The hash isn't the proposal's |
| 409 `author_disabled` | Its author is disabled now |
| 422 `shortfall` | It misses today's floor |

A sign-off has limits:
- **It tells accounts apart, not people.** Someone who knows two passwords can approve their own change.
- **An admin could invite a second account** and use it, as above. So could whoever sets ADMIN_NAME.
  Check that each account in `GET /engineers` belongs to a different person.
- **Engineers' names can look alike,** as "admin" does with a Cyrillic "а". So two accounts can read as
  one in the history. A revision's `author_id` tells its author apart.
- **A restore undoes later commissioning,** along with later proposals and decisions. Such a cell takes
  direct edits until it's commissioned again, so go through `GET /cells` afterwards.
- **There's no emergency bypass.** A controller that a raised floor has refused gets no zones until two
  engineers have signed off some that hold. So mend commissioned cells before you raise the floor.

### Sending a request again
If a reply is lost, send the request again with the same `Idempotency-Key` header that it had. A new
cell, an edit, a revert or a proposal that was saved within the last day then gets its first reply, and
isn't saved twice. That holds even if the cell has been commissioned since.

**Only a saved request's reply is kept.** A refused one is run again, so it may be saved this time, as
when the floor has been lowered in between. An approval has a password, so its reply is never kept, and
a repeat of one that was saved gets 409 `already_done`.

### Cells' names
A new cell gets 409 `name_taken` if its name equals another's once the case of A to Z is ignored,
spaces at the ends are dropped, and each run of spaces counts as one. A name is stored as it was sent.

The rule goes no further, so these can still be different cells:
- names that differ in the case of any other letter, such as "Étau" and "étau", or in how an accent
  is encoded
- names that differ by a tab, a no-break space or an invisible character, or by having a space at
  all, such as "Weld 1" and "Weld1"
- names with characters that only look the same, such as O and 0, or a Latin and a Cyrillic A
- look-alikes from before this rule, which keep working

## What a controller should do
A controller pulls `GET /controller/zones` with its key, which only opens its own cell's zones.

**To tell whether they have changed, compare `layout_hash`, and not `revision`.** After a backup is
restored, a number that was used before can stand for other zones.

The hash is the SHA-256, as 64 lowercase hex digits, of the layout's JSON just as a reply spells it:
- It's UTF-8, with no whitespace outside the names, and its numbers are plain integers.
- Its fields are in the order of the first example, and its boxes in the order that they were sent.
- In a name, only `"`, `\` and the characters under U+0020 are escaped, as `\"`, `\\`, `\b`, `\t`,
  `\n`, `\f`, `\r`, or else `\u00xx` in lowercase.

This works it out from a pull:

```sh
api $KEY /controller/zones | python3 -c 'import hashlib, json, sys
text = json.dumps(json.load(sys.stdin)["layout"], separators=(",", ":"), ensure_ascii=False)
print(hashlib.sha256(text.encode()).hexdigest())'
```

By now the cell is at revision 2, with the reach of 201 that Bob approved, so that prints:

```text
b8c13a46d2bf6ad015c8eb45425476ace66fef490ef1db04f7528450066eab4c
```

For revision 1 it was `a7d3ba813f3c7f189957ceb2acbc566c45f3d94a60df4d05b91ca73068de30b7`.

## Looking after a site
Several copies of the server can share a database. If it's used from other machines, put it behind a
proxy that has TLS, and set HOSTS to its names and STET_BEHIND_PROXY to https.

Don't let another program, such as an open psql transaction, hold a cell's lock for long. Edits that
wait on that one cell can delay other cells' pulls.

The commands below need the server's DATABASE_URL.

### Replacing an admin
To replace an admin who has left, or whose password is lost or stolen:
1. **Start the server with a new ADMIN_NAME and ADMIN_PASSWORD,** and check that they can log in. If the
   password has under 8 characters, the server logs a warning and starts without that admin.
2. **Have the new admin disable the old one.** That ends every unused invitation, whoever issued it.
3. **Go through `GET /engineers`.** Invite anyone who hasn't joined again, and disable any account that
   nobody vouches for, since the old admin could have used its code.
4. **Go through each cell's `GET /cells/:id/keys`,** and replace and revoke any that the leaver may have.
   A key works until it's revoked, even if whoever made it is disabled. So do this when any engineer
   leaves.

### The floor
The site has one floor, which is kept in the database. Every copy obeys it from its next request on.
No request can change it.
- The first start on a database that has no floor yet stores its MARGIN_FLOOR_MM.
- A start with a higher value raises the floor.
- A start with a lower value runs at the stored floor, and logs a warning with both numbers. It lowers
  the floor only if LOWER_FLOOR_FROM_MM equals the stored floor, as in
  `MARGIN_FLOOR_MM=80 LOWER_FLOOR_FROM_MM=100`.
- A start that can't listen, or whose settings are refused, leaves the floor as it was, or unset. One
  that succeeds answers no request until it has set the floor.

After lowering it, give every copy the new value, or the next one to restart raises it again. Unset
LOWER_FLOOR_FROM_MM too, or it would undo a later raise to the same number.

### Restoring a backup
A backup can be taken while the server runs:

    pg_dump -Fc -f registry.dump -d "$DATABASE_URL"

To restore one, follow all of these steps in order, even if it's a backup that you've restored before.
1. **Stop every copy of the server.** One that's left running goes on saving changes and delivering
   zones from the old database.
2. **Restore it into a new, empty database,** as the server's own role. Over existing tables, it can
   fail or leave newer rows behind. Here that role is `registry`:

       createdb -O registry restored
       export DATABASE_URL=postgres://registry:secret@127.0.0.1/restored
       pg_restore --single-transaction --no-owner -d "$DATABASE_URL" registry.dump

3. **Mark it as a copy, before any server starts on it.** This has to print `UPDATE 1`:

       psql -d "$DATABASE_URL" -c 'update st_origin set is_copy = true'

   Without the mark, a new cell gets the id of one that the restore undid, so an edit meant for that
   one changes the new cell's zones. Sessions that had ended and invitation codes that were used work
   again too. The server may log a warning, but it carries on.
4. **Start this build or a later one,** since an older build would use up the mark and still reuse ids.
   Give every copy the new DATABASE_URL, and the MARGIN_FLOOR_MM that the site needs today. With a lower
   one, the site can be left at the backup's floor.
5. **Repeat what was done since the backup.** Save later revisions, commission cells, revoke keys,
   disable engineers and change passwords again. Until then, controllers get the backup's zones, such a
   cell takes direct edits, a revoked key pulls zones, and a disabled engineer or an old password can
   log in. Keys that were made since have to be replaced.

Steps 1, 3, 4 and 5 also apply to any other kind of restore, such as from a snapshot or to a point in
time. If you missed step 3, stop every copy and go on from there, and check the cells that were added
meanwhile, which keep their ids.

Afterwards, engineers log in again, and unused invitations have ended. They should read each cell
again too, since revisions' and proposals' numbers are used again, and only a hash tells those apart.

The backup's cells keep their ids and keys. New cells' ids go on from the database's clock, in
microseconds since 1970, so they have 16 digits and are under 2^53. A clock that's wrong does no harm,
unless it repeats the time of an earlier restore to within a microsecond for each id given out then.

### Upgrading
Stop every copy of an older build first, since one that's running keeps its old rules. One from
before commissioning won't start again afterwards. A later one will, but doesn't show `reverted_to`. If
the site has no stored floor, the first start stores its MARGIN_FLOOR_MM, so check that value. Cells
from before commissioning begin uncommissioned. Admins whom an early build left with the same rank are
put in the order that they were added, so the newer can disable the older.

An upgrade from a build that kept no floor ends the unused invitations if an admin may have been
disabled before it: that is, if one is disabled, or one who has been replaced was ever disabled or
changed their password.

Older builds accepted swapped speeds, which can leave too small a gap around the slowdown zone. **Such a
revision is still delivered, and nothing marks it,** so look for those after an upgrade. This lists the
cells that need a new revision:

    psql -d "$DATABASE_URL" -c "select id, name from cell
      join revision on cell_id = id and number = cell.revision
      where layout #> '{parameters,slowdown_speed_mm_per_s}' > layout #> '{parameters,warning_speed_mm_per_s}'"

## Routes
| Route | Caller | What it does |
|-|-|-|
| `GET /controller/zones` | controller | Its cell's current `revision`, `layout` and `layout_hash` |
| `GET /cells` | engineer | Lists the cells, each with `is_commissioned` and its count of `open_proposals` |
| `POST /cells` | engineer | Adds a cell from `name`, `layout` and an optional `note` |
| `GET /cells/:id` | engineer | The current `revision`, `layout` and `layout_hash`, with `margins` and any `shortfalls` at today's floor. If it `is_commissioned`, it has `commissioned_by`, `commissioned_at` and `commissioned_revision` |
| `POST /cells/:id/revisions` | engineer | Saves a whole new `layout`, with an optional `note`. It gets 409 if the cell is commissioned, or `based_on` isn't the current revision |
| `POST /cells/:id/revisions/:number/revert` | engineer | Saves that revision's layout as the next one, given `based_on` and an optional `note` |
| `GET /cells/:id/revisions` | engineer | Who made each revision and when, newest first. One that was signed off has `approved_by` and `proposal`, and a revert has `reverted_to` |
| `GET /cells/:id/revisions/:number` | engineer | One revision, with its `layout_hash`, and its `changes` from the one before |
| `POST /cells/:id/commission` | engineer | Commissions the cell. It gets 409 unless `based_on` is the current revision |
| `POST /cells/:id/proposals` | engineer | Takes an edit's body, on any cell, and returns the `proposal`'s number, its `layout_hash` and its `margins` |
| `GET /cells/:id/proposals` | engineer | Each `proposal`, newest first, with its `author`, `made_at`, `note`, `based_on` and `status`. A decided one has `decided_by`, `decided_at`, and its `revision` or `reason`. `?status=open`, or another status, lists only those |
| `GET /cells/:id/proposals/:number` | engineer | Adds its `layout`, `layout_hash` and `changes`, and at today's floor its `margins`, `shortfalls` and `margins_before` |
| `POST /cells/:id/proposals/:number/approve` | engineer | Makes it the next revision, given the approver's `password` and the `layout_hash` that they reviewed |
| `POST /cells/:id/proposals/:number/reject` | engineer | Rejects it for a `reason`. It gets 409 unless it's open |
| `POST /cells/:id/keys` | engineer | Makes a controller's `key`, shown once, from a `label` and the engineer's `password` |
| `GET /cells/:id/keys`, `DELETE /cells/:id/keys/:key_id` | engineer | Lists or revokes the cell's keys |
| `POST /password`, `POST /logout` | engineer | Replaces `password` with `new_password`, or ends the session |
| `POST /engineers` | admin | Invites `name`, and returns a `code` to hand over |
| `GET /engineers`, `POST /engineers/:id/disable`, `POST /engineers/:id/enable` | admin | Lists engineers, shuts one out, or lets them back in |
| `POST /join` | anyone | Sets an invited engineer's `password`, given their `code` |
| `POST /login` | anyone | Returns a `token` for a `name` and `password` |
| `GET /healthz` | anyone | 200 while the server is ready, even if its database is down |

Each route that takes `based_on` also takes an optional `based_on_hash`.

The lists of cells, revisions and proposals come 100 at a time. Pass a page's `next` as `?after=`.

## What's proved, and what isn't
A proof covers every possible input, while a test covers the cases that it tries. In short:
- **The geometry is proved.** Each margin is enough to stop and reach, and is never under the floor. A
  layout passes the check exactly if every inner box has its margin. A refusal's list has just the boxes
  that fall short, each with its exact shortfall.
- **It's proved that the server neither saves nor delivers a layout that fails that check,** at the floor
  that it has just read. It makes the check again on every pull.
- **The decisions are proved, given the rows that were read.** A revision's number goes up by one, a
  stale edit is refused, a commissioned cell takes no direct edit, and no account approves its own
  proposal.
- **The database checks the margins, revision numbers and sign-offs again** at each commit, and refuses
  to rewrite the history. Whoever has DATABASE_URL can turn that off.
- **The rest is only tested.** That includes who may call each route, that a key reaches only its own
  cell, reading and saving the right rows, races, crashes, restores and the JSON of each reply.
- **Nothing here can tell whether the speeds, times and boxes that were entered match the real cell.**

To check it yourself, run `stet prove --thorough`, and then `stet test --thorough --scripts`. The
details follow.

### Proved, for every input
- A margin is the least whole number of millimeters that covers the stopping distance and the reach
  and isn't under the floor. No larger parameter ever makes it smaller.
- The check passes a layout exactly if every inner box is nested with its margin. In such a layout,
  the zone around an inner zone covers each point that's within the floor of it, or within the
  stopping distance plus the reach.
- A layout's shortfalls list every box that falls short and no other, once each and in order, under
  its own zone. Each has the margin for that zone, the exact shortfall, an outer box that comes as
  close as any, and a side on which that box lacks the whole shortfall.
- None of those calculations can overflow or panic.
- No route saves a layout whose slowdown speed is above its warning speed, so a new revision's outer
  gap is enough for either speed. That check refuses no other layout, unless a box's name has a NUL.
  Older revisions aren't covered.
- Given the cell's rows, a direct edit that passed the check of its speeds is accepted exactly if the
  cell isn't commissioned, the edit is based on the current revision and its layout holds. The number
  then goes up by one, and the new revision has that number, the whole edit and its signed-in author.
  A refused edit changes no row, and its reason is true.
- In these rules, a request is based on the current revision, or names it, only if any `based_on_hash`
  also equals the hash that was found for that revision. The routes that edit, revert and propose pass
  on the hash that they were sent. Finding the current revision's is only tested.
- A revert is saved as a direct edit, or not at all. It has the layout that was read for the revision
  that it names, and that number as `reverted_to`. Its author is its caller, and its `based_on` and note
  are the ones sent. A new cell, an ordinary edit and an approval save no `reverted_to`.
- Apart from an edit's refusals, a revert is only refused if its number, its `based_on` or its hash is
  wrong, or if the cell or that revision can't be read.
- Given the cell's rows, commissioning succeeds exactly if it names the current revision. The first
  records that revision and the engineer, and a later one changes nothing.
- Given the cell's row, a proposal that passed the check of its speeds is accepted exactly if it's
  based on the current revision and its layout holds. It keeps the whole edit and its signed-in
  author, and leaves the cell's revision as it was.
- Given a proposal's rows and whether its author is disabled, an approval succeeds exactly if no refusal
  in the table under "Signing off a change" applies. So the proposal has to be undecided, based on the
  current revision, and another account's. The next revision then has its layout, author and note, and
  is made together with the decision. A refused approval gets the first that applies, and changes nothing.
- Given the same rows, a rejection succeeds exactly if the proposal is open, and only adds a decision
  with the engineer and the reason.
- The route that approves passes on the cell, the proposal and the hash that it was sent, with its
  caller as the approver. It first has the accounts library confirm that caller. That this takes the
  right password every time is only tested.
- A revision that the server makes holds at the floor that's in it, and that floor was read in the
  transaction that saves it, whichever route that is.
- The routes that add a cell, edit one and propose a change pass on the layout and the note that they
  were sent. They only report success once that was accepted, and give its number.
- A pull reads one revision and a floor together. It returns that revision's cell, number and layout
  if the layout holds at that floor, and is refused only if it doesn't, or if the key's cell or those
  rows can't be read. So the layout is checked again on every pull.
- A pull's `layout_hash` is worked out from the layout in that reply, and layouts that differ have
  different JSON. That the hash covers all of that JSON is only tested, and approvals rely on it too.
- Given the stored floor, a start chooses its own MARGIN_FLOOR_MM or the stored one, and never less
  than its own. It goes under the stored one exactly if its own is less and LOWER_FLOOR_FROM_MM names it.
- A start only sets the floor after it has listened on the host and port that it goes on to serve, and
  only serves after it has set the floor. That it keeps the port in between, and that no setting is
  refused afterwards, is only tested.

The proofs stop at the database and at HTTP. They don't say which rows a statement finds or changes,
whose a key is, or how a request or a reply is spelled. They trust Stet's libraries.

A rule that begins with "Given" is proved of the step that decides, once its rows have been read. That
the route around it refuses nothing more, and gives each refusal the right `code`, is only tested.

### Checked at run time
- After each of those changes, the server reads the rows back by their keys, and rolls back unless
  they are the ones that the proof is about. That includes a revision's or a proposal's number.
- The database refuses any commit, from this server or another program, that would:
  - store a revision whose boxes don't hold at the floor that's stored with it, or that has a number
    missing or out of range, or a box that's inside out
  - leave a cell at any revision but its highest, lower its number, or skip one
  - change, delete or truncate revisions, or delete their cell or their author
  - add a cell whose name looks like another's, unless its row is marked `is_old_look_alike`
  - give a revision an author who isn't an engineer, such as a controller's key
  - store a revision with `reverted_to`, unless it has the layout of that earlier revision of its cell
  - give a commissioned cell a new revision that has no approval
  - store an approval by the proposal's author, or without a revision that follows the proposal's
    `based_on` and has its layout, author and note
  - decide a proposal twice, skip a proposal's number, or commission a cell at any revision but its
    current one
  - change, delete or truncate a commissioning, a proposal or a decision

### Where the database's protection stops
- It binds statements that write rows. Whoever owns the tables can drop or alter them, or turn the
  rules off, and so can a superuser. The server creates the tables, so anyone who has its
  DATABASE_URL is their owner. The registry wouldn't notice that.
- Restoring an older backup takes revision numbers back, and undoes later changes to the floor,
  accounts and keys, and later commissioning. Nothing enforces the steps in "Restoring a backup".
- Anyone who may write to the tables can add a cell's next revision under any engineer's name, with
  a time and a floor of their choice. It has to hold at that floor, and is only delivered if it holds
  at the site's too. The database doesn't check the boxes' names, or that a zone has at most 1,000,
  and the server can't read a layout that breaks those rules. It answers 500 for that revision and
  for an edit based on the one before it. While it's current, the cell and its pull get 500 too. To
  mend that, take its number from `GET /cells`, and base an edit on it. Send no hash, since none
  matches it. The new revision has no `changes`. Nor does the database refuse swapped speeds, and those
  are delivered. A revert to an unreadable revision gets 500, and so does one to a layout with a field
  that the server doesn't know.
- If the cell is commissioned, they have to add a proposal and an approval too, but can do that under
  any two names. An unreadable revision there is mended by a proposal, which is shown without
  `changes` or `margins_before`. Approving an older proposal that it superseded gets 500. The database
  doesn't check a proposal's layout until it's approved. One that's unreadable, or has swapped speeds,
  gets 500 if it's approved or rejected, and stays open until it's superseded.
- They can also rename a cell or an engineer, which changes the name that the history shows, and can
  change the floor, accounts and keys.

### Only tested
- Locking, saving and reading the rows, including racing edits, crashes and lost replies, and that a
  pull's query finds the cell's current revision.
- That racing proposals, decisions, commissionings and edits take turns, that proposals are numbered
  without gaps, and that a crash saves both an approval and its revision, or neither.
- Finding the revision that a revert names, the order of its refusals, and that a revert which races
  another change or meets a crash is saved once or not at all.
- That the routes which commission and reject pass on their caller and what they were sent, and that
  those two and the one that approves only report success once the change is saved.
- Finding whether a proposal's author is disabled, including while that is being done.
- That the database's rules refuse bad rows and accept good ones.
- Who may call each route. A disabled engineer and a revoked key are refused by every route that
  isn't public, and so is a working key, apart from its pull.
- That the newest admin can shut out everyone else, and can't be shut out, including after an upgrade
  or when copies add admins at once.
- That disabling an admin ends every unused invitation, including any that they're making just then.
- That a key reaches only its own cell, and that no reply to it changes when another cell is added or
  edited.
- Storing and reading the floor: that a running copy edits and delivers by the stored one, and that
  the highest wins when copies start at once.
- That after a restore by the steps above, no new cell gets an id that a cell has had.
- Which names look alike, including in racing requests, and that older look-alikes keep working.
- That a NUL in text that would be stored gets 400, naming its field.
- That `layout_hash` is the one described above, in a pull, a cell and a revision.
- Reading the settings, reading and writing JSON, how a refusal is put together from the shortfalls,
  which box and side it names in a tie, and what engineers are shown: a cell, the `margins` in a
  reply, the history, with a revision's `changes` and `reverted_to`, and the proposals, with their
  statuses and counts.

`stet test` notes that the access test can't compare the rows around a key's request if that only works
once, as an edit, a revert or a decision does. Three scenes do that: "an edit that an engineer could
save changes and shows nothing if anyone else sends it", "a revert changes and shows nothing for a key,
a disabled engineer or a stranger", and the like-named one for signing off.
