#!/usr/bin/env python3
"""Runs two copies of the built server on one database.

It compares their verdicts with a plain model, races them, and sends them the largest layout.
"""
import hashlib
import json
import math
import os
import random
import subprocess
import time
import urllib.error
import urllib.request
from concurrent.futures import ThreadPoolExecutor
from fractions import Fraction

FLOOR = 3
PASSWORD = "a password for this script"
PORTS = [int(os.environ["PORT"]), int(os.environ["PORT"]) + 1]
SETTINGS = {"ADMIN_NAME": "admin", "ADMIN_PASSWORD": PASSWORD, "MARGIN_FLOOR_MM": str(FLOOR)}


def call(path, token=None, body=None, port=PORTS[0]):
    headers = {"content-type": "application/json"}
    if token:
        headers["authorization"] = f"Bearer {token}"
    data = None if body is None else json.dumps(body).encode()
    request = urllib.request.Request(f"http://127.0.0.1:{port}{path}", data, headers)
    try:
        reply = urllib.request.urlopen(request, timeout=60)
    except urllib.error.HTTPError as refusal:
        reply = refusal
    with reply:
        return reply.status, json.load(reply)


def expect(status, path, token=None, body=None, port=PORTS[0]):
    found, reply = call(path, token, body, port)
    assert found == status, (path, found, str(reply)[:500])
    return reply


def wait_until_up(server, port):
    for _ in range(600):
        assert server.poll() is None, "the server has exited"
        try:
            urllib.request.urlopen(f"http://127.0.0.1:{port}/healthz", timeout=5).close()
            return
        except OSError:
            time.sleep(0.1)
    raise AssertionError("the server didn't start")


def square(name, x, y, half):
    return {"name": name, "min_x": x - half, "min_y": y - half, "max_x": x + half, "max_y": y + half}


def layout(zones, warning_speed=0, slowdown_speed=0, stopping_time=0, reach=0):
    parameters = {
        "warning_speed_mm_per_s": warning_speed,
        "slowdown_speed_mm_per_s": slowdown_speed,
        "stopping_time_ms": stopping_time,
        "reach_mm": reach,
    }
    return {"parameters": parameters, "zones": dict(zip(["warning", "slowdown", "stop"], zones))}


def plain_layout(warning_half=300):
    return layout([[square("box", 0, 0, half)] for half in (warning_half, 200, 100)])


def crowded_sides(around, growth, box, margin):
    low = [side for side in ("min_x", "min_y") if around[side] - growth > box[side] - margin]
    high = [side for side in ("max_x", "max_y") if around[side] + growth < box[side] + margin]
    return low + high


def model_shortfalls(proposed):
    """Grows each outer box a millimeter at a time, until one has room for the inner box."""
    given, zones = proposed["parameters"], proposed["zones"]
    found = {"slowdown": [], "stop": []}
    for outer, inner in [("warning", "slowdown"), ("slowdown", "stop")]:
        travel = given[f"{outer}_speed_mm_per_s"] * Fraction(given["stopping_time_ms"], 1000)
        margin = max(math.ceil(travel + given["reach_mm"]), FLOOR)
        for box in zones[inner]:
            growth = 0
            while all(crowded_sides(around, growth, box, margin) for around in zones[outer]):
                growth += 1
            if growth:
                nearest = next(a for a in zones[outer] if not crowded_sides(a, growth, box, margin))
                found[inner].append({
                    "box": box["name"],
                    "nearest_box": nearest["name"],
                    "side": crowded_sides(nearest, growth - 1, box, margin)[0],
                    "margin_mm": margin,
                    "shortfall_mm": growth,
                })
    return found


def model_hash(sent):
    """As README.md says. `layout` and `square` put their fields in its order."""
    text = json.dumps(sent, separators=(",", ":"), ensure_ascii=False)
    return hashlib.sha256(text.encode()).hexdigest()


def check_a_floor_is_required():
    for floor in [{}, {"MARGIN_FLOOR_MM": "-1"}, {"MARGIN_FLOOR_MM": "0.5"}]:
        ended = subprocess.run(
            [os.environ["PROGRAM"]], env={**os.environ, **floor}, capture_output=True, timeout=30
        )
        assert ended.returncode == 2 and b"MARGIN_FLOOR_MM" in ended.stderr, ended

    mistyped = {**os.environ, **SETTINGS, "LOWER_FLOOR_FROM_MM": "yes"}
    ended = subprocess.run([os.environ["PROGRAM"]], env=mistyped, capture_output=True, timeout=30)
    assert ended.returncode == 2 and b"LOWER_FLOOR_FROM_MM" in ended.stderr, ended


def add_cell(token, name, first):
    """Returns the cell's path and a key for its controller."""
    path = f"/cells/{expect(201, '/cells', token, {'name': name, 'layout': first})['id']}"
    return path, expect(201, f"{path}/keys", token, {"label": name, "password": PASSWORD})["key"]


def check_against_the_model(token):
    rng = random.Random(1)
    revision, current = 1, plain_layout()
    path, key = add_cell(token, "model", current)
    for _ in range(400):
        zones = [
            [
                square(f"box {n}", rng.randint(-9, 9), rng.randint(-9, 9), half + rng.randint(0, 9))
                for n in range(rng.randint(1, 3))
            ]
            for half in (45, 23, 1)
        ]
        proposed = layout(zones, *(rng.randint(0, most) for most in (120, 60, 120, 6)))
        shortfalls = model_shortfalls(proposed)
        falls_short = any(shortfalls.values())
        edit = {"based_on": revision, "layout": proposed}
        given = proposed["parameters"]
        is_swapped = given["slowdown_speed_mm_per_s"] > given["warning_speed_mm_per_s"]
        status = 400 if is_swapped else 422 if falls_short else 201
        reply = expect(status, f"{path}/revisions", token, edit)
        if is_swapped:
            assert reply["field"] == "layout.parameters.slowdown_speed_mm_per_s", reply
        elif falls_short:
            assert reply["shortfalls"] == shortfalls, (proposed, reply)
        else:
            revision, current = revision + 1, proposed
        pulled = expect(200, "/controller/zones", key, port=PORTS[1])
        assert (pulled["revision"], pulled["layout"]) == (revision, current), pulled
        assert pulled["layout_hash"] == model_hash(current), pulled
    assert 50 < revision < 250, f"{revision} revisions, so one verdict was seldom tried"


def check_the_hash_of_odd_names(token):
    characters = [chr(n) for n in range(1, 0x300)] + list("\u2028\u2029\ufeff\uffff\U0001F916")
    odd = plain_layout()
    odd["zones"]["stop"] = [square(f"box {character}", 0, 0, 100) for character in characters]
    path, key = add_cell(token, "odd names", odd)
    for where, caller in [("/controller/zones", key), (path, token), (f"{path}/revisions/1", token)]:
        assert expect(200, where, caller)["layout_hash"] == model_hash(odd), where


def check_racing_edits(token):
    path, key = add_cell(token, "race", plain_layout())
    for based_on in range(1, 11):
        def send(n):
            edit = {"based_on": based_on, "layout": plain_layout(300 + n)}
            return call(f"{path}/revisions", token, edit, PORTS[n % 2])[0]

        with ThreadPoolExecutor(8) as pool:
            statuses = list(pool.map(send, range(8)))
        assert sorted(statuses) == [201] + [409] * 7, statuses
        pulled = expect(200, "/controller/zones", key)
        assert pulled["revision"] == based_on + 1, pulled
        assert pulled["layout"] == plain_layout(300 + statuses.index(201)), pulled


def check_racing_names(token):
    for number in range(10):
        def send(n):
            name = f"{('Weld', 'weld')[n // 4]} {' ' * (n % 4)}{number}"
            return call("/cells", token, {"name": name, "layout": plain_layout()}, PORTS[n % 2])

        with ThreadPoolExecutor(8) as pool:
            replies = list(pool.map(send, range(8)))
        verdicts = sorted((status, reply.get("code", "")) for status, reply in replies)
        assert verdicts == [(201, "")] + [(409, "name_taken")] * 7, replies


def check_the_largest_layout(token):
    def largest(letter, boxes=1000, reach=0):
        zones = [
            [
                square(f"{letter * 96}{n:04}", -999_999_000 + 1000 * n, -999_999_000, half)
                for n in range(boxes)
            ]
            for half in (300, 200, 100)
        ]
        return layout(zones, reach=reach)

    def edit(status, proposed):
        body = {"based_on": 1, "layout": proposed, "note": "\U0001F916" * 2000}
        return expect(status, f"{path}/revisions", token, body)

    path, key = add_cell(token, "largest", largest("\U0001F9BE"))
    edit(400, largest("a", boxes=1001))
    refused = edit(422, largest("\U0001F9BF", reach=101))["shortfalls"]
    assert [short["shortfall_mm"] for short in refused["slowdown"] + refused["stop"]] == [1] * 2000

    renamed = largest("\U0001F9BF")
    edit(201, renamed)
    pulled = expect(200, "/controller/zones", key)
    assert pulled["layout"] == renamed and pulled["layout_hash"] == model_hash(renamed)
    assert expect(200, path, token)["layout"] == renamed
    assert len(expect(200, f"{path}/revisions/2", token)["changes"]["boxes"]) == 6000


def main():
    check_a_floor_is_required()
    servers = []
    try:
        for port in PORTS:
            settings = {**os.environ, **SETTINGS, "PORT": str(port)}
            servers.append(subprocess.Popen([os.environ["PROGRAM"]], env=settings))
            wait_until_up(servers[-1], port)
        token = expect(200, "/login", body={"name": "admin", "password": PASSWORD})["token"]
        for check in (
            check_against_the_model,
            check_the_hash_of_odd_names,
            check_racing_edits,
            check_racing_names,
            check_the_largest_layout,
        ):
            check(token)
    finally:
        for server in servers:
            server.terminate()
            server.wait()


main()
