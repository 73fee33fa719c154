#!/usr/bin/env python3
"""Runs two copies of the built server on one database.

It compares their verdicts with a plain model, races them, sends them the largest layout, and restores
a backup.
"""
import hashlib
import json
import math
import os
import random
import socket
import subprocess
import time
import urllib.error
import urllib.request
from concurrent.futures import ThreadPoolExecutor
from contextlib import ExitStack, contextmanager
from fractions import Fraction

FLOOR = 3
PASSWORD = "a password for this script"
PORTS = [int(os.environ["PORT"]), int(os.environ["PORT"]) + 1]
SETTINGS = {"ADMIN_NAME": "admin", "ADMIN_PASSWORD": PASSWORD, "MARGIN_FLOOR_MM": str(FLOOR)}


@contextmanager
def launched(settings, **streams):
    """Runs the program with these settings, and stops it when the block ends."""
    with subprocess.Popen([os.environ["PROGRAM"]], env={**os.environ, **settings}, **streams) as program:
        try:
            yield program
        finally:
            program.terminate()


def failed_start(settings):
    """Returns the exit code and the log of a start that should end by itself."""
    with launched(settings, stderr=subprocess.PIPE) as program:
        _, log = program.communicate(timeout=30)
    return program.returncode, log


def wait_until_up(server, port):
    for _ in range(600):
        assert server.poll() is None, "the server has exited"
        try:
            urllib.request.urlopen(f"http://127.0.0.1:{port}/healthz", timeout=5).close()
            return
        except OSError:
            time.sleep(0.1)
    raise AssertionError("the server didn't start")


@contextmanager
def both_copies():
    with ExitStack() as running:
        for port in PORTS:
            wait_until_up(running.enter_context(launched({**SETTINGS, "PORT": str(port)})), port)
        yield


def call(path, token=None, body=None, port=PORTS[0]):
    headers = {"content-type": "application/json"}
    if token:
        headers["authorization"] = f"Bearer {token}"
    data = None if body is None else json.dumps(body).encode()
    request = urllib.request.Request(f"http://127.0.0.1:{port}{path}", data, headers)
    try:
        reply = urllib.request.urlopen(request, timeout=60)
    except urllib.error.HTTPError as refusal:
        reply = refusal
    with reply:
        return reply.status, None if reply.status == 204 else json.load(reply)


def expect(status, path, token=None, body=None, port=PORTS[0]):
    found, reply = call(path, token, body, port)
    assert found == status, (path, found, str(reply)[:500])
    return reply


def log_in():
    return expect(200, "/login", body={"name": "admin", "password": PASSWORD})["token"]


def add_cell(token, name, first):
    """Returns the cell's path and a key for its controller."""
    path = f"/cells/{expect(201, '/cells', token, {'name': name, 'layout': first})['id']}"
    return path, expect(201, f"{path}/keys", token, {"label": name, "password": PASSWORD})["key"]


def add_engineer(token, name):
    """Returns a token of theirs."""
    code = expect(201, "/engineers", token, {"name": name})["code"]
    expect(204, "/join", body={"code": code, "password": PASSWORD})
    return expect(200, "/login", body={"name": name, "password": PASSWORD})["token"]


def race(requests):
    """Sends each (path, token, body) at once, to the copies in turn."""
    with ThreadPoolExecutor(len(requests)) as pool:
        return list(pool.map(lambda n: call(*requests[n], PORTS[n % 2]), range(len(requests))))


def verdicts_of(replies):
    return [(status, (reply or {}).get("code")) for status, reply in replies]


def approval(path, number, token, reviewed):
    body = {"password": PASSWORD, "layout_hash": model_hash(reviewed)}
    return f"{path}/proposals/{number}/approve", token, body


def square(name, x, y, half):
    return {"name": name, "min_x": x - half, "min_y": y - half, "max_x": x + half, "max_y": y + half}


def layout(zones, warning_speed=0, slowdown_speed=0, stopping_time=0, reach=0):
    parameters = {
        "warning_speed_mm_per_s": warning_speed,
        "slowdown_speed_mm_per_s": slowdown_speed,
        "stopping_time_ms": stopping_time,
        "reach_mm": reach,
    }
    return {"parameters": parameters, "zones": dict(zip(["warning", "slowdown", "stop"], zones))}


def plain_layout(warning_half=300):
    return layout([[square("box", 0, 0, half)] for half in (warning_half, 200, 100)])


def crowded_sides(around, growth, box, margin):
    low = [side for side in ("min_x", "min_y") if around[side] - growth > box[side] - margin]
    high = [side for side in ("max_x", "max_y") if around[side] + growth < box[side] + margin]
    return low + high


def model_shortfalls(proposed):
    """Grows each outer box a millimeter at a time, until one has room for the inner box."""
    given, zones = proposed["parameters"], proposed["zones"]
    found = {"slowdown": [], "stop": []}
    for outer, inner in [("warning", "slowdown"), ("slowdown", "stop")]:
        travel = given[f"{outer}_speed_mm_per_s"] * Fraction(given["stopping_time_ms"], 1000)
        margin = max(math.ceil(travel + given["reach_mm"]), FLOOR)
        for box in zones[inner]:
            growth = 0
            while all(crowded_sides(around, growth, box, margin) for around in zones[outer]):
                growth += 1
            if growth:
                nearest = next(a for a in zones[outer] if not crowded_sides(a, growth, box, margin))
                found[inner].append({
                    "box": box["name"],
                    "nearest_box": nearest["name"],
                    "side": crowded_sides(nearest, growth - 1, box, margin)[0],
                    "margin_mm": margin,
                    "shortfall_mm": growth,
                })
    return found


def model_hash(sent):
    """As README.md says. `layout` and `square` put their fields in its order."""
    text = json.dumps(sent, separators=(",", ":"), ensure_ascii=False)
    return hashlib.sha256(text.encode()).hexdigest()


def check_a_floor_is_required():
    for floor in [{}, {"MARGIN_FLOOR_MM": "-1"}, {"MARGIN_FLOOR_MM": "0.5"}]:
        code, log = failed_start(floor)
        assert code == 2 and b"MARGIN_FLOOR_MM" in log, (code, log)

    code, log = failed_start({**SETTINGS, "LOWER_FLOOR_FROM_MM": "yes"})
    assert code == 2 and b"LOWER_FLOOR_FROM_MM" in log, (code, log)


def check_against_the_model(token):
    rng = random.Random(1)
    revision, current = 1, plain_layout()
    path, key = add_cell(token, "model", current)
    for _ in range(400):
        zones = [
            [
                square(f"box {n}", rng.randint(-9, 9), rng.randint(-9, 9), half + rng.randint(0, 9))
                for n in range(rng.randint(1, 3))
            ]
            for half in (45, 23, 1)
        ]
        proposed = layout(zones, *(rng.randint(0, most) for most in (120, 60, 120, 6)))
        shortfalls = model_shortfalls(proposed)
        falls_short = any(shortfalls.values())
        edit = {"based_on": revision, "layout": proposed}
        given = proposed["parameters"]
        is_swapped = given["slowdown_speed_mm_per_s"] > given["warning_speed_mm_per_s"]
        status = 400 if is_swapped else 422 if falls_short else 201
        reply = expect(status, f"{path}/revisions", token, edit)
        if is_swapped:
            assert reply["field"] == "layout.parameters.slowdown_speed_mm_per_s", reply
        elif falls_short:
            assert reply["shortfalls"] == shortfalls, (proposed, reply)
        else:
            revision, current = revision + 1, proposed
        pulled = expect(200, "/controller/zones", key, port=PORTS[1])
        assert (pulled["revision"], pulled["layout"]) == (revision, current), pulled
        assert pulled["layout_hash"] == model_hash(current), pulled
    assert 50 < revision < 250, f"{revision} revisions, so one verdict was seldom tried"


def check_the_hash_of_odd_names(token):
    characters = [chr(n) for n in range(1, 0x300)] + list("\u2028\u2029\ufeff\uffff\U0001F916")
    odd = plain_layout()
    odd["zones"]["stop"] = [square(f"box {character}", 0, 0, 100) for character in characters]
    path, key = add_cell(token, "odd names", odd)
    for where, caller in [("/controller/zones", key), (path, token), (f"{path}/revisions/1", token)]:
        assert expect(200, where, caller)["layout_hash"] == model_hash(odd), where
    expect(201, f"{path}/revisions/1/revert", token, {"based_on": 1})
    assert expect(200, "/controller/zones", key)["layout_hash"] == model_hash(odd)


def check_racing_edits(token):
    path, key = add_cell(token, "race", plain_layout())
    for based_on in range(1, 11):
        replies = race([
            (f"{path}/revisions", token, {"based_on": based_on, "layout": plain_layout(300 + n)})
            for n in range(8)
        ])
        statuses = [status for status, _ in replies]
        assert sorted(statuses) == [201] + [409] * 7, statuses
        pulled = expect(200, "/controller/zones", key)
        assert pulled["revision"] == based_on + 1, pulled
        assert pulled["layout"] == plain_layout(300 + statuses.index(201)), pulled


def check_racing_names(token):
    for number in range(10):
        names = [f"{word} {' ' * spaces}{number}" for word in ("Weld", "weld") for spaces in range(4)]
        replies = race([("/cells", token, {"name": name, "layout": plain_layout()}) for name in names])
        assert sorted(verdicts_of(replies)) == [(201, None)] + [(409, "name_taken")] * 7, replies


def check_racing_commissions(token):
    for number in range(20):
        path, _ = add_cell(token, f"commission {number}", plain_layout())
        verdicts = verdicts_of(race([
            (f"{path}/commission", token, {"based_on": 1}),
            (f"{path}/revisions", token, {"based_on": 1, "layout": plain_layout(301)}),
        ]))
        cell = expect(200, path, token)
        assert (verdicts, cell["is_commissioned"], cell["revision"]) in [
            ([(204, None), (409, "needs_sign_off")], True, 1),
            ([(409, "stale"), (201, None)], False, 2),
        ], (verdicts, cell)


def check_racing_reverts(token):
    path, key = add_cell(token, "revert", plain_layout())
    for based_on in range(1, 11):
        edited = plain_layout(300 + based_on)
        edit = (f"{path}/revisions", token, {"based_on": based_on, "layout": edited})
        revert = (f"{path}/revisions/1/revert", token, {"based_on": based_on})
        requests = [edit, edit, revert, revert] if based_on % 2 else [revert, revert, edit, edit]
        verdicts = verdicts_of(race(requests))
        assert sorted(verdicts) == [(201, None)] + [(409, "stale")] * 3, verdicts

        has_reverted = requests[verdicts.index((201, None))] is revert
        pulled = expect(200, "/controller/zones", key)
        assert pulled["revision"] == based_on + 1, pulled
        assert pulled["layout"] == (plain_layout() if has_reverted else edited), pulled
        saved = expect(200, f"{path}/revisions/{based_on + 1}", token)
        assert saved.get("reverted_to") == (1 if has_reverted else None), saved


def check_racing_sign_offs(token):
    pair = [add_engineer(token, name) for name in ("ann", "bob")]
    path, key = add_cell(token, "sign-off", plain_layout())
    expect(204, f"{path}/commission", token, {"based_on": 1})
    layouts = [plain_layout(300 + n) for n in range(8)]
    for based_on in range(1, 6):
        proposed = race([
            (f"{path}/proposals", pair[n % 2], {"based_on": based_on, "layout": layouts[n]})
            for n in range(8)
        ])
        assert verdicts_of(proposed) == [(201, None)] * 8, proposed
        numbers = [reply["proposal"] for _, reply in proposed]
        assert sorted(numbers) == list(range(8 * based_on - 7, 8 * based_on + 1)), numbers

        verdicts = verdicts_of(race([
            approval(path, numbers[n], pair[1 - n % 2], layouts[n]) for n in range(4)
        ]))
        assert sorted(verdicts) == [(201, None)] + [(409, "not_open")] * 3, verdicts
        winner = verdicts.index((201, None))
        pulled = expect(200, "/controller/zones", key)
        assert (pulled["revision"], pulled["layout"]) == (based_on + 1, layouts[winner]), pulled
        listed = expect(200, f"{path}/proposals?limit=8", token)["items"]
        assert {item["proposal"]: item["status"] for item in listed} == {
            number: "approved" if number == numbers[winner] else "superseded" for number in numbers
        }, listed


def check_the_largest_layout(token):
    def largest(letter, boxes=1000, reach=0):
        zones = [
            [
                square(f"{letter * 96}{n:04}", -999_999_000 + 1000 * n, -999_999_000, half)
                for n in range(boxes)
            ]
            for half in (300, 200, 100)
        ]
        return layout(zones, reach=reach)

    def based_on(number, seen):
        return {"based_on": number, "based_on_hash": model_hash(seen)}

    def edit(status, proposed):
        body = {**based_on(1, largest("\U0001F9BE")), "layout": proposed, "note": "\U0001F916" * 2000}
        return expect(status, f"{path}/revisions", token, body)

    path, key = add_cell(token, "largest", largest("\U0001F9BE"))
    edit(400, largest("a", boxes=1001))
    refused = edit(422, largest("\U0001F9BF", reach=101))["shortfalls"]
    assert [short["shortfall_mm"] for short in refused["slowdown"] + refused["stop"]] == [1] * 2000

    renamed = largest("\U0001F9BF")
    edit(201, renamed)
    pulled = expect(200, "/controller/zones", key)
    assert pulled["layout"] == renamed and pulled["layout_hash"] == model_hash(renamed)
    assert expect(200, path, token)["layout"] == renamed
    assert len(expect(200, f"{path}/revisions/2", token)["changes"]["boxes"]) == 6000

    text = "\U0001F916" * 2000
    first = largest("\U0001F9BE")
    for number, seen, restored in [(1, renamed, first), (2, first, renamed)]:
        revert = f"{path}/revisions/{number}/revert"
        expect(409, revert, token, based_on(number + 1, restored))
        expect(201, revert, token, {**based_on(number + 1, seen), "note": text})
        assert expect(200, "/controller/zones", key)["layout"] == restored
        assert len(expect(200, f"{path}/revisions/{number + 2}", token)["changes"]["boxes"]) == 6000

    expect(204, f"{path}/commission", token, based_on(4, renamed))
    proposed = largest("\U0001F9BE")
    body = {**based_on(4, renamed), "layout": proposed, "note": text}
    expect(409, f"{path}/revisions", token, body)
    for number in (1, 2):
        assert expect(201, f"{path}/proposals", token, body)["proposal"] == number
    assert len(expect(200, f"{path}/proposals/2", token)["changes"]["boxes"]) == 6000
    expect(204, f"{path}/proposals/1/reject", token, {"reason": text})
    expect(201, *approval(path, 2, add_engineer(token, "cy"), proposed))
    assert expect(200, "/controller/zones", key)["layout"] == proposed


def check_failed_starts(token):
    path, key = add_cell(token, "failed starts", plain_layout())
    with socket.create_server(("127.0.0.1", 0)) as held:
        taken = str(held.getsockname()[1])
        for mistake in [
            {"PORT": taken},
            {"PORT": taken, "STET_TAKE_OVER": f"127.0.0.1:{taken}"},
            {"PORT": str(PORTS[0])},
            {"HOST": "192.0.2.1"},  # It's kept for documentation, so no machine has it.
            {"HOST": "192.0.2.1", "PORT": "0"},
            {"STET_CORES": "many"},
        ]:
            for floor in [
                {"MARGIN_FLOOR_MM": "1500"},
                {"MARGIN_FLOOR_MM": "0", "LOWER_FLOOR_FROM_MM": str(FLOOR)},
            ]:
                code, log = failed_start({**SETTINGS, "PORT": str(PORTS[1] + 1), **mistake, **floor})
                assert code in (1, 2), (mistake, code, log)
                assert expect(200, path, token)["floor_mm"] == FLOOR, (mistake, floor)
                expect(200, "/controller/zones", key)


def check_unusual_starts(_token):
    """These hold their ports in other ways, and still have to succeed."""
    for unusual in [{"PORT": "0"}, {"PORT": str(PORTS[1]), "STET_TAKE_OVER": f"127.0.0.1:{PORTS[1]}"}]:
        with launched({**SETTINGS, **unusual}, stdout=subprocess.PIPE) as server:
            assert server.stdout.readline().startswith(b"ready"), unusual


def on_database(tool, *arguments):
    subprocess.run([tool, "-d", os.environ["DATABASE_URL"], *arguments], check=True, timeout=120)


def restore(backup):
    """As README.md says. A script can't create a database, so it empties its own."""
    on_database("psql", "-c", "drop schema public cascade; create schema public")
    on_database("pg_restore", "--single-transaction", "--no-owner", backup)
    on_database("psql", "-c", "update st_origin set is_copy = true")


def check_restores():
    """This has to come before any other cell is added, since it expects Welding to be cell 1.

    That also keeps the other checks' rows, such as the largest layouts, out of the backup.
    """
    with both_copies():
        token = log_in()
        welding, key = add_cell(token, "Welding", plain_layout())
        assert welding == "/cells/1", welding
        on_database("pg_dump", "-Fc", "-f", "registry.dump")
        undone = [add_cell(token, "Paint", plain_layout())]

    for name in ("Grind", "Press"):
        restore("registry.dump")
        with both_copies():
            expect(401, "/cells", token)
            token = log_in()
            path, new_key = add_cell(token, name, plain_layout(400))
            for lost, lost_key in undone:
                expect(404, f"{lost}/revisions", token, {"based_on": 1, "layout": plain_layout(305)})
                expect(401, "/controller/zones", lost_key)
            pulled = expect(200, "/controller/zones", new_key)
            assert (pulled["revision"], pulled["layout"]) == (1, plain_layout(400)), pulled
            assert pulled["cell_id"] < 2**53, pulled
            pulled = expect(200, "/controller/zones", key)
            assert (pulled["cell_id"], pulled["layout"]) == (1, plain_layout()), pulled
            undone.append((path, new_key))


def main():
    check_a_floor_is_required()
    check_restores()  # It needs a site that has no cells yet.
    with both_copies():
        token = log_in()
        for check in (
            check_failed_starts,
            check_unusual_starts,
            check_against_the_model,
            check_the_hash_of_odd_names,
            check_racing_edits,
            check_racing_names,
            check_racing_commissions,
            check_racing_reverts,
            check_racing_sign_offs,
            check_the_largest_layout,
        ):
            check(token)


main()
