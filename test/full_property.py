#!/usr/bin/env python3
"""Fills a property to its quotas on the built server, in the shapes that are slowest to settle.
Then it calls the routes, kills the server, and checks that nothing was lost."""
import http.client
import json
import os
import subprocess
import sys
import time
from datetime import date, timedelta

slowest = {}
token = ""


def start():
    global connection
    server = subprocess.Popen([os.environ["PROGRAM"]], stdout=subprocess.PIPE, stderr=log)
    assert server.stdout.readline(), "the server didn't start"
    connection = http.client.HTTPConnection("127.0.0.1", int(os.environ["PORT"]), timeout=60)
    return server


def call(method, path, body=None, status=(200, 201, 204)):
    headers = {"content-type": "application/json"}
    if token:
        headers["authorization"] = f"Bearer {token}"
    began = time.monotonic()
    connection.request(method, path, None if body is None else json.dumps(body), headers)
    response = connection.getresponse()
    text = response.read()
    route = method + " " + "/".join(p for p in path.split("?")[0].split("/") if len(p) < 32)
    slowest[route] = max(slowest.get(route, 0), time.monotonic() - began)
    assert response.status in status, (route, response.status, text[:300])
    return json.loads(text) if text else None


def over_quota(path, body):
    assert call("POST", path, body, status=(409,))["error"] == "over_quota"


def day(number):
    return str(date.today() + timedelta(days=1000 + number))


def names(first, count):
    return [f"{n:040}" for n in range(first, first + count)]


def lease(suites, first, last):
    return {"tenant": "t" * 200, "suites": suites, "first_day": day(first), "last_day": day(last)}


def option(suites, first, last):
    dates = {"granted_on": day(-2000), "notice_from": day(-2000), "notice_until": day(-1)}
    return {**lease(suites, first, last), **dates, "kind": "expansion"}


def old_option(suites):
    return {**option(suites, 0, 999), "notice_until": day(-1500)}


def extend(path, occupancy_id, last, status=(200,), declined=()):
    body = {"last_day": day(last), "declined": declined}
    return call("POST", f"{path}/occupancies/{occupancy_id}/extend", body, status)


def new_property(old_options=0):
    path = "/properties/" + call("POST", "/properties", {"name": "T", "time_zone": "UTC"})["id"]
    for first in range(0, 5000, 1000):
        call("POST", f"{path}/suites", {"suites": names(first, 1000)})
    over_quota(f"{path}/suites", {"suites": ["one more"]})
    for _ in range(old_options):
        call("POST", f"{path}/options", old_option(names(0, 100)), status=(201,))
    return path


def many_rows():
    """100 requests all become firm at once, and each is compared with every other row."""
    path = new_property(old_options=10_000)
    blocker = call("POST", f"{path}/options", option(names(0, 1), 0, 999))["id"]
    for n in range(1999):
        call("POST", f"{path}/options", option(names(100 + n, 4), 0, 999))
    over_quota(f"{path}/options", option(names(0, 1), 0, 999))
    for n in range(4900):
        call("POST", f"{path}/occupancies", lease(names(3000 + n % 400 * 4, 4), n // 400, n // 400))
    for n in range(100):
        last = call("POST", f"{path}/reservations", lease(names(0, 24), n, n))
    query = "&".join(f"suite={name}" for name in names(3000, 100))
    report = call("GET", f"{path}/availability?{query}&first_day={day(0)}&last_day={day(999)}")
    assert len(report["obstacles"]) == 325

    # This report has to work out what will become of every request.
    query = f"suite={names(0, 1)[0]}"
    report = call("GET", f"{path}/availability?{query}&first_day={day(0)}&last_day={day(999)}")
    assert len(report["obstacles"]) == 101
    call("POST", f"{path}/options/{blocker}/waive")
    over_quota(f"{path}/occupancies", lease(names(50, 1), 0, 0))
    extend(path, last["id"], 999)
    return f"{path}/reservations/{last['id']}"


def large_rows():
    """Every row has 100 suites, and most of those that overlap in their days share no suite."""
    path = new_property()
    blocker = call("POST", f"{path}/options", option(names(0, 100), 0, 999))["id"]
    for n in range(100):
        last = call("POST", f"{path}/reservations", lease(names(0, 100), n, n))
    over_quota(f"{path}/reservations", lease(names(0, 1), 500, 500))
    others = [call("POST", f"{path}/options", option(names(100, 100), 0, 999)) for _ in range(199)]
    over_quota(f"{path}/options", option(names(0, 1), 0, 999))

    # Agents have used up their quotas, and tenants can still give notice, up to their own.
    for junior in others[1:101]:
        assert call("POST", f"{path}/options/{junior['id']}/exercise")["status"] == "pending"
    over_quota(f"{path}/options/{others[101]['id']}/exercise", None)

    query = "&".join(f"suite={name}" for name in names(50, 100))
    report = call("GET", f"{path}/availability?{query}&first_day={day(0)}&last_day={day(999)}")
    assert len(report["obstacles"]) == 400
    for collection in ["offers", "options", "reservations", "suites"]:
        assert call("GET", f"{path}/{collection}?limit=200")["items"]
    reservation = f"{path}/reservations/{last['id']}"
    call("POST", f"{reservation}/narrow", {k: last[k] for k in ["suites", "first_day", "last_day"]})
    call("POST", f"{reservation}/offers/{blocker}/decline")
    return reservation


def check_live_among_ended(path):
    """One live option is all that's in a request's way, and the ended ones cost no time. This
    judges the best of five tries, so that a busy machine doesn't fail it."""
    times = []
    for _ in range(5):
        began = time.monotonic()
        live = call("POST", f"{path}/options", option(names(10, 1), 0, 999), status=(201,))
        request = call("POST", f"{path}/reservations", lease(names(0, 100), 0, 364))
        times.append(time.monotonic() - began)
        assert request["status"] == "pending"
        assert [it["id"] for it in request["report"]["obstacles"]] == [live["id"]]
        call("POST", f"{path}/reservations/{request['id']}/withdraw")
        call("POST", f"{path}/options/{live['id']}/waive")
    assert min(times) < 0.2, times


def ended_rows():
    """100 requests all become firm at once, on a full property that has many expired options."""
    path = new_property(old_options=10_000)
    check_live_among_ended(path)
    blocker = call("POST", f"{path}/options", option(names(0, 1), 0, 999))["id"]
    for n in range(199):
        call("POST", f"{path}/occupancies", lease(names(200, 100), n, n))
    for n in range(100):
        last = call("POST", f"{path}/reservations", lease(names(0, 100), n, n))
    over_quota(f"{path}/occupancies", lease(names(200, 100), 500, 500))
    for _ in range(99):
        call("POST", f"{path}/options", option(names(100, 100), 0, 999))
    call("POST", f"{path}/options/{blocker}/waive")
    extend(path, last["id"], 999)  # No quota refuses this.
    return f"{path}/reservations/{last['id']}"


def grant(path, lease_id, suites, first, last, granted=-2000, **terms):
    body = {**option(suites, first, last), "granted_on": day(granted), "lease": lease_id, **terms}
    return call("POST", f"{path}/options", body, status=(201,))["id"]


def fill_occupancies(path, count):
    for n in range(count):
        call("POST", f"{path}/occupancies", lease(names(3000 + n % 400 * 4, 4), n // 400, n // 400))


def long_lease():
    """A lease has 2,000 terms, and waiving the first voids the rest. This judges the best of three
    tries, so that a busy machine doesn't fail it."""
    path = new_property()
    inquiries, waivers = [], []
    for suite in [names(n, 1) for n in range(3)]:
        lease_id = call("POST", f"{path}/occupancies", lease(suite, -2000, -1))["id"]
        first = grant(path, lease_id, suite, 0, 6, kind="renewal", notice_until=day(-500))
        for n in range(1, 2000):
            grant(path, lease_id, suite, 7 * n, 7 * n + 6, kind="renewal")
        over_quota(f"{path}/options", option(suite, 0, 999))
        assert extend(path, lease_id, 6, status=(409,))["error"] == "has_renewal"
        extend(path, lease_id, 5)
        end = f"{path}/occupancies/{lease_id}/end?keep_options=true"
        assert len(call("POST", end, {"last_day": day(4)}, status=(409,))["options"]) == 2000
        request = call("POST", f"{path}/reservations", lease(suite, 13_000, 13_999))
        query = f"suite={suite[0]}&first_day={day(12_000)}&last_day={day(12_364)}"
        began = time.monotonic()
        assert call("GET", f"{path}/availability?{query}")["clear_on"] == day(-499)
        asked = time.monotonic()
        call("POST", f"{path}/options/{first}/waive")
        inquiries.append(asked - began)
        waivers.append(time.monotonic() - asked)
    assert min(inquiries) < 0.2 and min(waivers) < 0.2, (inquiries, waivers)
    return f"{path}/reservations/{request['id']}"


def many_declined():
    """An extension gets past 2,000 first offers, which have all declined."""
    path = new_property()
    firm = call("POST", f"{path}/reservations", lease(names(0, 100), 0, 0))["id"]
    offers = [
        grant(path, None, names(n % 20 * 5, 5), 0, 999, kind="first_offer", response_days=1)
        for n in range(2000)
    ]
    assert extend(path, firm, 999, status=(409,))["options"] == offers
    assert extend(path, firm, 999, status=(409,), declined=offers[1:])["options"] == offers[:1]
    extend(path, firm, 999, declined=offers)
    return f"{path}/reservations/{firm}"


def many_notices():
    """100 leases' notices each wait for 1,700 first offers, and become firm on different days. Each
    of those days changes when another option ends, so a report has to look at the rest again."""
    path = new_property()
    fill_occupancies(path, 4700)
    renewals = []
    for n in range(100):
        suite, term = names(1 + n, 1), 10_000 + n
        lease_id = call("POST", f"{path}/occupancies", lease(suite, 0, term - 1))["id"]
        renewals.append(grant(path, lease_id, names(0, 1), term, term, kind="renewal"))
        grant(path, lease_id, names(0, 1), 0, 20_000, granted=-3000, notice_until=day(20_000),
              kind="first_offer", response_days=1)
        grant(path, None, names(0, 1), term, term, granted=-2500, notice_until=day(5000 + n))
    for n in range(1700):
        grant(path, None, names(0, 1), 0, 20_000, granted=-3000, notice_until=day(20_000),
              kind="first_offer", response_days=1)
    for n, renewal in enumerate(renewals):
        notice = call("POST", f"{path}/options/{renewal}/exercise")
        assert notice["report"]["clear_on"] == day(5001 + n)
    for n in range(10):
        call("POST", f"{path}/reservations", lease(names(0, 1), 15_000 + n, 15_000 + n))
    firm = call("POST", f"{path}/reservations", lease(names(500, 1), 0, 0))
    return f"{path}/reservations/{firm['id']}"


def one_leases_notices():
    """100 notices of one lease become firm at once, and so do 100 requests. The lease's other 1,899
    options are looked at again after each notice."""
    path = new_property()
    fill_occupancies(path, 4700)
    lease_id = call("POST", f"{path}/occupancies", lease(names(0, 1), -2000, -1))["id"]
    blocker = grant(path, None, names(0, 100), 0, 999, granted=-3000)
    renewals = [grant(path, lease_id, names(n, 1), 0, 6, kind="renewal") for n in range(100)]
    for n in range(1, 1900):
        grant(path, lease_id, names(100, 4), 7 * n, 7 * n + 6, kind="renewal")
    for n in range(100):
        last = call("POST", f"{path}/reservations", lease(names(0, 24), 10 + n, 10 + n))
    for renewal in renewals:
        assert call("POST", f"{path}/options/{renewal}/exercise")["status"] == "pending"
    call("POST", f"{path}/options/{blocker}/waive")
    refused = call("DELETE", f"{path}/occupancies/{lease_id}", status=(409,))
    assert len(refused["options"]) == 1899
    call("POST", f"{path}/occupancies/{lease_id}/end?keep_options=true", {"last_day": day(-2)})
    call("DELETE", f"{path}/occupancies/{lease_id}?void_options=true")
    return f"{path}/reservations/{last['id']}"


shapes = {
    shape.__name__: shape
    for shape in [
        large_rows, many_rows, ended_rows, long_lease, many_declined, many_notices,
        one_leases_notices,
    ]
}
with open("server.log", "w") as log:
    server = start()
    try:
        token = call("POST", "/join", {"name": "ann", "password": "a long password"})["token"]
        reservation = shapes[sys.argv[1] if sys.argv[1:] else "large_rows"]()
        server.kill()
        server.wait()
        server = start()
        assert call("GET", reservation)["status"] == "firm"
        server.terminate()
        assert server.wait(30) == 0, "the server didn't stop cleanly"
    finally:
        server.kill()

for route, seconds in slowest.items():
    print(f"{seconds * 1000:6.0f} ms  {route}")
