# Cell Zone Configuration Registry

An HTTP service on Postgres that stores each robot cell's warning, slowdown and stop zones as one
unit. It accepts an edit only if every box of an inner zone lies inside one box of the zone around
it, with this margin in millimeters on every side:

    max(floor, ceil(top speed in the outer zone × stopping time / 1000) + reach)

Every accepted revision is kept, and each cell's controller pulls the latest with its own key.
NOTES.md has the rules, and the questions that SPEC.md leaves open.

## Running it
Build it with `stet build`. With DATABASE_URL naming a database on Postgres 14 or later:

    export ADMIN_NAME=admin ADMIN_PASSWORD='choose a long secret' MARGIN_FLOOR_MM=100
    tmp/main

It creates its tables and the admin, and listens on 127.0.0.1:8080 unless HOST or PORT is set. Several
copies can share a database, if they have the same floor. Elsewhere than on one machine, put it
behind a proxy that has TLS, and set HOSTS to its names and STET_BEHIND_PROXY to https.

In another shell, log in, add a cell, and pull its zones as its controller:

    field() { python3 -c "import json, sys; print(json.load(sys.stdin)['$1'])"; }
    api() { curl -s "127.0.0.1:8080$2" -H "Authorization: Bearer $1" ${3:+--json} ${3:+"$3"}; }

    TOKEN=$(curl -s 127.0.0.1:8080/login --json '{"name": "admin", "password": "choose a long secret"}' | field token)
    LAYOUT='{
      "parameters": {"warning_speed_mm_per_s": 2000, "slowdown_speed_mm_per_s": 250,
                     "stopping_time_ms": 300, "reach_mm": 200},
      "zones": {
        "warning":  [{"name": "aisle", "min_x": 0, "min_y": 0, "max_x": 6000, "max_y": 6000}],
        "slowdown": [{"name": "fence", "min_x": 1000, "min_y": 1000, "max_x": 5000, "max_y": 5000}],
        "stop":     [{"name": "arm", "min_x": 2000, "min_y": 2000, "max_x": 4000, "max_y": 4000}]}}'
    api $TOKEN /cells '{"name": "Welding", "layout": '"$LAYOUT"'}'
    KEY=$(api $TOKEN /cells/1/keys '{"label": "PLC", "password": "choose a long secret"}' | field key)
    api $KEY /controller/zones

An edit that brings the arm's box too close to the fence is refused with 422:

    api $TOKEN /cells/1/revisions '{"based_on": 1, "layout": '"${LAYOUT/4000/4750}"'}'

```json
{"error": "A box falls short of its margin.", "code": "shortfall", "shortfalls": {"slowdown": [], "stop": [
  {"box": "arm", "nearest_box": "fence", "side": "max_x", "margin_mm": 275, "shortfall_mm": 25}]}}
```

## Routes
| Route | Caller | What it does |
|-|-|-|
| `GET /controller/zones` | controller | Its cell's current `revision` and `layout` |
| `GET /cells` | engineer | Lists the cells |
| `POST /cells` | engineer | Adds a cell from `name`, `layout` and an optional `note` |
| `GET /cells/:id` | engineer | The current `revision` and `layout`, with `margins` and any `shortfalls` at today's floor |
| `POST /cells/:id/revisions` | engineer | Saves a whole new `layout`, with an optional `note`. It gets 409 unless `based_on` is the current revision |
| `GET /cells/:id/revisions` | engineer | Who made each revision and when, newest first |
| `GET /cells/:id/revisions/:number` | engineer | One revision, with its `changes` from the one before |
| `POST /cells/:id/keys` | engineer | Makes a controller's `key`, shown once, from a `label` and the engineer's `password` |
| `GET /cells/:id/keys`, `DELETE /cells/:id/keys/:key_id` | engineer | Lists or revokes the cell's keys |
| `POST /password`, `POST /logout` | engineer | Replaces `password` with `new_password`, or ends the session |
| `POST /engineers` | admin | Invites `name`, and returns a `code` to hand over |
| `GET /engineers`, `POST /engineers/:id/disable`, `POST /engineers/:id/enable` | admin | Lists engineers, shuts one out, or lets them back in |
| `POST /join` | anyone | Sets an invited engineer's `password`, given their `code` |
| `POST /login` | anyone | Returns a `token` for a `name` and `password` |
| `GET /healthz` | anyone | 200 while the server is ready |

The lists of cells and revisions come 100 at a time. Pass a page's `next` as `?after=`. A new cell or
an edit that's sent again with the same `Idempotency-Key` header gets its first reply.

## What's proved, and what isn't
Proved, for every input:
- A margin is the least whole number of millimeters that covers the stopping distance and the reach
  and isn't under the floor. No larger parameter ever makes it smaller.
- The check passes a layout exactly if every inner box is nested with its margin. In such a layout,
  the zone around an inner zone covers each point that's within the floor of it, or within the
  stopping distance plus the reach.
- Comparing a zone with the one around it lists every box that falls short and no other, each with
  its exact shortfall.
- None of those calculations can overflow or panic.
- Given the cell's row, an edit is accepted exactly if it's based on the current revision and its
  layout holds. The number then goes up by one, and the new revision has the whole edit. A refused
  edit changes neither row.

Checked at run time:
- Every pull checks the layout again at the current floor. It's proved that the controller's route
  returns no layout that hasn't passed.
- The database refuses to change or delete a revision, or to lower a cell's revision number.

Only tested:
- Locking, saving and reading the rows, including racing edits, crashes and lost replies.
- Who may call each route, that a key reaches only its own cell, and that a revision has the right
  author.
- Reading the floor, reading and writing JSON, how a refusal is put together from the shortfalls,
  the `side` that it names, and a revision's `changes`.

Nothing here can tell whether the speeds, times and boxes that were entered match the real cell.
