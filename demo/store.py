"""A toy store to try the search on: python3 demo/store.py PORT [CHECKOUT_MS]

Checkouts wait in one line and take CHECKOUT_MS each, so at the default of 50 it can serve 1,200
visits a minute. GET /stats says what it has seen. It stops by itself after 15 minutes.

The same paths below /my need the cookie and the token of the customer's latest POST /login. The
password of NAME@shop.test is demo-NAME.
"""
import asyncio
import json
import secrets
import sys
import time

port = int(sys.argv[1])
checkout_seconds = float(sys.argv[2]) / 1000 if len(sys.argv) > 2 else 0.05
carts = {}
open_orders = {}  # each order's customer, or None for a guest
latest_logins = {}  # each customer's Cookie and Authorization headers
customers = {}  # by those headers
carts_made = orders_placed = busy_until = 0


def log_in(email, password):
    if password != "demo-" + email.removesuffix("@shop.test"):
        return 401, {}
    cookie, token = f"sid={secrets.token_hex()}", secrets.token_hex()
    customers.pop(latest_logins.get(email), None)
    latest_logins[email] = (cookie, f"Bearer {token}")
    customers[latest_logins[email]] = email
    return 200, {"token": token}, f"Set-Cookie: {cookie}; Path=/; HttpOnly"


async def respond(method, path, headers, body):
    global carts_made, orders_placed, busy_until
    customer = None
    if path.startswith("/my/"):
        customer = customers.get((headers.get("cookie"), headers.get("authorization")))
        if customer is None:
            return 401, {}
    match [method, *path.removeprefix("/my/").strip("/").split("/")]:
        case ["POST", "login"]:
            return log_in(**json.loads(body))
        case ["GET", "products"]:
            return 200, {"products": [{"sku": "mug"}]}
        case ["POST", "carts"]:
            carts_made += 1
            carts[f"c{carts_made}"] = []
            return 201, {"id": f"c{carts_made}"}
        case ["POST", "carts", cart, "items"] if cart in carts:
            carts[cart].append(json.loads(body)["sku"])
            return 200, {}
        case ["POST", "orders"] if carts.pop(json.loads(body)["cart"], None):
            orders_placed += 1
            order = orders_placed
            open_orders[str(order)] = customer
            busy_until = max(busy_until, time.monotonic()) + checkout_seconds
            await asyncio.sleep(busy_until - time.monotonic())
            return 201, {"id": order}
        case ["POST", "orders", order, "cancel"] if order in open_orders:
            if open_orders[order] != customer:
                return 403, {}
            del open_orders[order]
            return 200, {}
        case ["GET", "stats"]:
            return 200, {"placed": orders_placed, "open": len(open_orders)}
    return 404, {}


async def serve_connection(reader, writer):
    try:
        while True:
            request_line, *lines = (await reader.readuntil(b"\r\n\r\n")).decode().splitlines()
            method, path, _ = request_line.split()
            fields = (line.split(": ", 1) for line in lines if line)
            headers = {name.lower(): value for name, value in fields}
            body = await reader.readexactly(int(headers.get("content-length", 0)))
            status, value, *more_headers = await respond(method, path, headers, body)
            reply = json.dumps(value)
            head = [f"HTTP/1.1 {status} ", f"Content-Length: {len(reply)}", *more_headers]
            writer.write("\r\n".join([*head, "", reply]).encode())
    except (asyncio.IncompleteReadError, ConnectionError):
        writer.close()


async def main():
    await asyncio.start_server(serve_connection, "127.0.0.1", port, backlog=4096)
    print("listening", flush=True)
    await asyncio.sleep(15 * 60)


asyncio.run(main())
