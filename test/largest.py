#!/usr/bin/env python3
"""Starts the built server with no data, and gives it the largest bathroom that it
accepts: 30 walls of 10 by 10 m, in the smallest tiles, each with ten windows, and one with
every hole that it can have. It takes the shift that's slowest to find. It then gives the other
walls as many holes, and uses one wall's rows on them all."""
import http.cookiejar
import json
import os
import re
import subprocess
import time
import urllib.error
import urllib.request
import uuid

URL = os.environ["URL"]
SECONDS_ALLOWED = 10


class Person:
    def __init__(self, name):
        self.email = f"{name}@example.com"
        cookies = urllib.request.HTTPCookieProcessor(http.cookiejar.CookieJar())
        self.browser = urllib.request.build_opener(cookies)
        details = dict(name=name, email=self.email, password="a-long-password")
        self.call("account/join", **details, code=None)
        self.call("account/join", **details, code=wait_for(lambda: mailed_code(self.email)))

    def fetch(self, path, body=None):
        headers = {"Content-Type": "application/json", "Idempotency-Key": str(uuid.uuid4())}
        request = urllib.request.Request(URL + path, body, headers if body else {})
        return self.browser.open(request, timeout=SECONDS_ALLOWED).read()

    def call(self, export, **arguments):
        return json.loads(self.fetch(f"/_calls/{export}", json.dumps(arguments).encode()) or "null")


def wait_for(find):
    for _ in range(200):
        if found := find():
            return found
        time.sleep(0.1)
    raise TimeoutError(open("server.log").read())


def is_serving():
    try:
        return urllib.request.urlopen(URL + "/healthz").status == 200
    except urllib.error.URLError:
        return False


def mailed_code(email):
    """With SMTP=log, the server prints each mail."""
    found = re.search(rf'to "{email}": .*\n.*mail: +(\S+)\n', open("server.log").read())
    return found and found[1]


def timed(what, work):
    start = time.monotonic()
    result = work()
    print(f"{what}: {time.monotonic() - start:.2f} s")
    return result


def plan_largest_bathroom():
    hana, pat, tom = Person("hana"), Person("pat"), Person("tom")
    bathroom = hana.call("bathrooms/add", name="Baths")
    for person, trade in [(pat, "plumber"), (tom, "tiler")]:
        hana.call("crew/invite", bathroom_id=bathroom, trade=trade, email=person.email)
        person.call("crew/accept", bathroom_id=bathroom, trade=trade)

    size = dict(name="Wall", area=dict(width=10_000, height=10_000))
    grid = dict(tile_width=50, tile_height=50, joint=0, pattern="brick")
    for _ in range(30):
        wall = hana.call("walls/add", bathroom_id=bathroom, measurements=size)
        tom.call("grids/set", wall_id=wall, change=dict(was=None, now=grid))
        for i in range(10):
            # Each hides two tiles in one of its rows, and one in the other.
            window = dict(kind="window", x=200 + 900 * i, y=9_000 + 50 * i, width=100, height=100)
            hana.call("openings/add", wall_id=wall, opening=window)

    def add_holes(wall):
        for at in range(100, 8_100, 200):
            pat.call("pipes/add", wall_id=wall, pipe=dict(kind="cold", x=at, y=at, diameter=25))
            mirror = dict(kind="mirror", x=at, y=100, width=600, height=800, screws="four")
            hana.call("fittings/add", wall_id=wall, fitting=mirror)

    add_holes(wall)
    walls = timed("listing", lambda: tom.call("walls/list", bathroom_id=bathroom))
    assert len(walls) == 30 and len(walls[-1]["plan"]["fittings"]) == 40

    overview = timed("bathroom's screen", lambda: tom.fetch(f"/bathrooms/{bathroom}"))
    assert b"1322310" in overview.replace(b",", b""), "30 walls of 40,070 pieces, and a tenth more"

    # This one is too large for the server to draw, so it has to be left to the browser in good time.
    timed("wall's screen", lambda: tom.fetch(f"/bathrooms/{bathroom}/walls/{wall}"))

    # The largest tiles have the most shifts to try, and with these limits none clears every flag.
    large = dict(grid, tile_width=3_200, tile_height=3_200, thinnest_piece=500, hole_margin=500)
    tom.call("grids/set", wall_id=wall, change=dict(was=grid, now=large))
    for axis in ["sideways", "vertical"]:
        seen = tom.call("walls/list", bathroom_id=bathroom)[-1]
        timed(f"next best {axis} shift", lambda: tom.call("grids/take_suggestion", seen=seen, axis=axis))
        assert tom.call("walls/list", bathroom_id=bathroom)[-1]["plan"]["grid"] != seen["plan"]["grid"]

    for other in walls[:-1]:
        add_holes(other["id"])

    # Each wall's 200 holes are measured from each other.
    [listed] = timed("counting flags", lambda: tom.call("bathrooms/list"))
    assert listed["flags"] > 0

    # The smallest tiles are on every wall, both before and after.
    tom.call("grids/set", wall_id=walls[0]["id"], change=dict(was=grid, now=dict(grid, start_y=7)))
    proposal = timed("proposing rows", lambda: tom.call("corners/proposal", wall_id=walls[0]["id"]))
    assert len(timed("using rows", lambda: tom.call("corners/use_rows", seen=proposal))) == 29
    assert all(it["plan"]["grid"]["start_y"] == 7 for it in tom.call("walls/list", bathroom_id=bathroom))


settings = {**os.environ, "SMTP": "log"}
with open("server.log", "w") as log:
    server = subprocess.Popen([os.environ["PROGRAM"]], stdout=log, stderr=log, env=settings)
try:
    wait_for(is_serving)
    plan_largest_bathroom()
finally:
    server.terminate()
    server.wait()
