"""A toy store to try the search on: python3 demo/store.py PORT [CHECKOUT_MS]

Checkouts wait in one line and take CHECKOUT_MS each, so at the default of 50 it can serve 1,200
visits a minute. GET /stats says what it has seen. It stops by itself after 15 minutes.
"""
import asyncio
import json
import sys
import time

port = int(sys.argv[1])
checkout_seconds = float(sys.argv[2]) / 1000 if len(sys.argv) > 2 else 0.05
carts = {}
open_orders = set()
carts_made = orders_placed = busy_until = 0


async def respond(method, path, body):
    global carts_made, orders_placed, busy_until
    match [method, *path.strip("/").split("/")]:
        case ["GET", "products"]:
            return 200, {"products": [{"sku": "mug"}]}
        case ["POST", "carts"]:
            carts_made += 1
            carts[f"c{carts_made}"] = []
            return 201, {"id": f"c{carts_made}"}
        case ["POST", "carts", cart, "items"] if cart in carts:
            carts[cart].append(json.loads(body)["sku"])
            return 200, {}
        case ["POST", "orders"] if carts.pop(json.loads(body)["cart"], None):
            orders_placed += 1
            order = orders_placed
            open_orders.add(str(order))
            busy_until = max(busy_until, time.monotonic()) + checkout_seconds
            await asyncio.sleep(busy_until - time.monotonic())
            return 201, {"id": order}
        case ["POST", "orders", order, "cancel"] if order in open_orders:
            open_orders.remove(order)
            return 200, {}
        case ["GET", "stats"]:
            return 200, {"placed": orders_placed, "open": len(open_orders)}
    return 404, {}


async def serve_connection(reader, writer):
    try:
        while True:
            request_line, *lines = (await reader.readuntil(b"\r\n\r\n")).decode().splitlines()
            method, path, _ = request_line.split()
            headers = dict(line.lower().split(": ", 1) for line in lines if line)
            body = await reader.readexactly(int(headers.get("content-length", 0)))
            status, value = await respond(method, path, body)
            reply = json.dumps(value)
            writer.write(f"HTTP/1.1 {status} \r\nContent-Length: {len(reply)}\r\n\r\n{reply}".encode())
    except (asyncio.IncompleteReadError, ConnectionError):
        writer.close()


async def main():
    await asyncio.start_server(serve_connection, "127.0.0.1", port, backlog=4096)
    print("listening", flush=True)
    await asyncio.sleep(15 * 60)


asyncio.run(main())
