#!/usr/bin/env python3
"""Gives the built program, $PROGRAM, more to read than it can keep up with, in real time."""
import http.server
import json
import os
import pathlib
import subprocess
import time

from serving import serving, url


class Catalog(http.server.BaseHTTPRequestHandler):
    """Sends `reply` after `delay_s`."""

    protocol_version = "HTTP/1.1"
    reply = b""
    delay_s = 0

    def do_GET(self):
        time.sleep(self.delay_s)
        self.wfile.write(self.reply)


def search(products, delay_s, **rates):
    items = [{"sku": f"sku-{number:06}", "name": "mug", "price": 9} for number in range(products)]
    body = json.dumps({"products": items}).encode()
    Catalog.reply = b"HTTP/1.1 200 OK\r\nContent-Length: %d\r\n\r\n" % len(body) + body
    Catalog.delay_s = delay_s
    browse = {"name": "browse", "request": {"path": "/"}, "keep": {"sku": "products.0.sku"}}
    plan = {
        "steps": [browse | {"target_ms": 500}],
        "visits_per_minute": rates,
        "level": {"warm_up_s": 1, "measure_s": 5},
        "recovery": {"rest_s": 0, "healthy_visits": 1},
        "worker": {"max_lag_ms": 1500},  # Or a busy worker might be caught by falling behind.
    }
    pathlib.Path("plan.json").write_text(json.dumps(plan))
    arguments = [os.environ["PROGRAM"], "search", "plan.json", "--store", url]
    return subprocess.run(arguments, stdout=subprocess.PIPE, text=True, timeout=120).stdout


def a_quick_store_is_not_blamed_for_replies_of_4_mb():
    """Which levels pass depends on the machine."""
    output = search(80_000, 0, min=4000, start=4000, max=18_000, growth_percent=350, max_levels=4)
    assert "Level 1" in output and "missed its targets" not in output, output
    assert "First step to suffer: none seen" in output, output


def a_slow_store_with_small_replies_is_blamed():
    output = search(1, 0.6, min=4000, start=4000, max=4000)
    assert "First step to suffer: browse, at 4,000 visits a minute" in output, output


with serving(Catalog):
    a_quick_store_is_not_blamed_for_replies_of_4_mb()
    a_slow_store_with_small_replies_is_blamed()
