#!/usr/bin/env python3
"""Runs the built program, $PROGRAM, against stores over real sockets and in real time."""
import atexit
import contextlib
import http.server
import json
import os
import pathlib
import resource
import signal
import subprocess
import threading
import time
import urllib.request

from serving import demo, demo_store, serving, url

only_browse = {"steps": [{"name": "browse", "request": {"path": "/${visit}"}}], "cancel": None}


def stats():
    opener = urllib.request.build_opener(urllib.request.ProxyHandler({}))
    return json.load(opener.open(f"{url}/stats"))


def limit_open_files():
    resource.setrlimit(resource.RLIMIT_NOFILE, (64, 64))


def start_search(measure_s, before_start=None, changes={}, accounts=None, **rates):
    """Starts the demo's plan, with targets that leave room for a busy machine."""
    plan = json.loads((demo / ("signed-in.json" if accounts else "plan.json")).read_text()) | changes
    for step in plan["steps"]:
        step["target_ms"] = 1500
    plan["visits_per_minute"] = rates
    plan["level"]["measure_s"] = measure_s
    plan["worker"] = {"max_lag_ms": 1500, "max_open_visits": 2000}
    pathlib.Path("plan.json").write_text(json.dumps(plan))
    arguments = [os.environ["PROGRAM"], "search", "plan.json", "--store", url]
    if accounts:
        arguments += ["--accounts", accounts]
    search = subprocess.Popen(arguments, stdout=subprocess.PIPE, text=True, preexec_fn=before_start)
    atexit.register(search.kill)
    return search


def output_of(search):
    return search.communicate(timeout=120)[0]


def many_accounts():
    rows = (f"s{number}@shop.test,demo-s{number},mug\n" for number in range(100_000))
    pathlib.Path("many.csv").write_text("email,password,sku\n" + "".join(rows))
    return "many.csv"


def expect_end(search, exit_code, *lines):
    """Expects this of a search of the demo store, and that it leaves no order open or listed."""
    output = output_of(search)
    assert search.returncode == exit_code, (search.returncode, output)
    for line in lines:
        assert line in output, (line, output)
    assert stats()["open"] == 0, output
    assert pathlib.Path("test-orders/cleanup.jsonl").read_text() == ""


class DropsFirstTries(http.server.BaseHTTPRequestHandler):
    """Hangs up on every other visit, but would answer a second try. Unlike the simulated store, it
    keeps its connections open, and only a request on a reused one might be sent again."""

    protocol_version = "HTTP/1.1"
    paths = []

    def do_GET(self):
        is_first_try = self.path not in self.paths
        self.paths.append(self.path)
        if is_first_try and self.path[-1] in "13579":
            self.close_connection = True
        else:
            self.wfile.write(b"HTTP/1.1 200 OK\r\nContent-Length: 0\r\n\r\n")


def a_dropped_request_fails_and_is_not_sent_again():
    with serving(DropsFirstTries):
        output = output_of(start_search(1, changes=only_browse, min=600, start=600, max=600))
    assert "Best passing rate: none\nFirst step to suffer: browse" in output, output
    assert len(set(DropsFirstTries.paths)) == len(DropsFirstTries.paths)


class HangsUnderLoad(http.server.BaseHTTPRequestHandler):
    """Answers only the trial visit."""

    released = threading.Event()

    def do_GET(self):
        if "trial" in self.path:
            self.wfile.write(b"HTTP/1.0 200 OK\r\nContent-Length: 0\r\n\r\n")
        else:
            self.released.wait(120)


def a_hung_store_that_uses_up_the_descriptors_has_overdue_requests():
    """The worker runs out of them after about 3 s, when half of its requests are overdue."""
    with serving(HangsUnderLoad):
        search = start_search(30, limit_open_files, only_browse, min=1000, start=1000, max=1000)
        output = output_of(search)
        HangsUnderLoad.released.set()
    assert search.returncode == 1 and "requests overdue, most at browse\n" in output, output
    assert "The store may be the limit: browse had overdue requests at 1,000" in output, output


class ChecksOutSlowly(http.server.BaseHTTPRequestHandler):
    """Takes 3 s over each checkout but the trial's, and keeps its connections open."""

    protocol_version = "HTTP/1.1"
    open_orders = set()

    def do_POST(self):
        _, action, order = self.path.split("/")
        if action == "cancel":
            self.open_orders.remove(order)
        else:
            self.open_orders.add(order)
            time.sleep(0 if "trial" in order else 3)
        body = json.dumps({"id": order})
        self.wfile.write(f"HTTP/1.1 200 OK\r\nContent-Length: {len(body)}\r\n\r\n{body}".encode())


def orders_are_listed_while_no_descriptor_is_free():
    """Every visit begins by listing its checkout, so one is sure to do that with none free."""
    place = {"method": "POST", "path": "/place/${visit}"}
    only_checkout = {
        "steps": [{"name": "checkout", "request": place, "keep": {"order": "id"}}],
        "cancel": {"method": "POST", "path": "/cancel/${order}"},
    }
    with serving(ChecksOutSlowly):
        search = start_search(30, limit_open_files, only_checkout, min=6000, start=6000, max=6000)
        output = output_of(search)
    assert search.returncode == 1 and "run out of file descriptors" in output, output
    assert not ChecksOutSlowly.open_orders, output
    assert pathlib.Path("test-orders/cleanup.jsonl").read_text() == "", output


class RefusesAtLength(http.server.BaseHTTPRequestHandler):
    """Repeats a sign-in's password, in a reply of `size` bytes."""

    size = 0

    def do_POST(self):
        password = json.loads(self.rfile.read(int(self.headers["Content-Length"])))["password"]
        self.wfile.write(f"HTTP/1.0 401 No\r\nContent-Length: {self.size}\r\n\r\n".encode())
        with contextlib.suppress(ConnectionError):
            self.wfile.write(f"not\n{password}!".encode().ljust(self.size, b"x"))


def the_largest_reply_is_shown_and_a_larger_one_is_not():
    with serving(RefusesAtLength):
        for size, reply in [(16 << 20, f"  Reply: not ***!{'x' * 188}...\n"), ((16 << 20) + 1, "")]:
            RefusesAtLength.size = size
            search = start_search(1, accounts=many_accounts(), start=60, max=60)
            output = output_of(search)
            assert search.returncode == 3, output
            assert f"\n  Request: POST /login\n{reply}Best" in output, output


def a_search_finds_the_rate_and_the_step():
    with demo_store(checkout_ms=100):  # It serves 600 visits a minute.
        expect_end(
            start_search(3, start=300, max=1200, growth_percent=300, max_levels=2),
            0,
            "Best passing rate: 300 visits a minute",
            "First step to suffer: checkout, at 1,200 visits a minute",
        )


def ctrl_c_cancels_the_checkouts_that_are_queued():
    with demo_store(checkout_ms=100):
        search = start_search(600, start=1200, max=1200)
        while stats()["placed"] < 20 and search.poll() is None:
            time.sleep(0.05)
        search.send_signal(signal.SIGINT)
        expect_end(search, -signal.SIGINT, "Interrupted.")


def queued_checkouts_that_use_up_the_descriptors_are_not_errors():
    with demo_store(checkout_ms=50):
        expect_end(
            start_search(30, before_start=limit_open_files, min=6000, start=6000, max=6000),
            1,
            "not generated in full, as a request couldn't be sent",
            "First step to suffer: none seen",
        )


def a_high_rate_passes():
    with demo_store(checkout_ms=0):
        search = start_search(4, start=30_000, max=30_000)
        expect_end(search, 0, "Best passing rate: 30,000 visits")
        assert stats()["placed"] >= 2500


def shoppers_sign_in_with_few_accounts_or_many():
    with demo_store(checkout_ms=0):
        for accounts, rate in [(demo / "accounts.csv", 1200), (many_accounts(), 30_000)]:
            search = start_search(2, accounts=accounts, start=rate, max=rate)
            expect_end(search, 0, f"Best passing rate: {rate:,} visits")


def no_worker_can_generate_the_highest_rate_that_a_plan_may_have():
    highest = 60_000_000
    with demo_store(checkout_ms=0):
        search = start_search(86_400, min=highest, start=highest, max=highest)
        expect_end(search, 1, "not generated in full", "Best passing rate: none")


a_dropped_request_fails_and_is_not_sent_again()
a_hung_store_that_uses_up_the_descriptors_has_overdue_requests()
orders_are_listed_while_no_descriptor_is_free()
the_largest_reply_is_shown_and_a_larger_one_is_not()
a_search_finds_the_rate_and_the_step()
ctrl_c_cancels_the_checkouts_that_are_queued()
queued_checkouts_that_use_up_the_descriptors_are_not_errors()
a_high_rate_passes()
shoppers_sign_in_with_few_accounts_or_many()
no_worker_can_generate_the_highest_rate_that_a_plan_may_have()
