"""Starts and stops the stores that the scripts run the built program against."""
import contextlib
import http.server
import os
import pathlib
import subprocess
import sys
import threading

demo = pathlib.Path(__file__).resolve().parent.parent / "demo"
port = os.environ["PORT"]
url = f"http://127.0.0.1:{port}"


class Server(http.server.ThreadingHTTPServer):
    request_queue_size = 1024

    def handle_error(self, request, client_address):
        # The worker hangs up on the requests that are open when a level ends.
        if not isinstance(sys.exc_info()[1], ConnectionError):
            super().handle_error(request, client_address)


@contextlib.contextmanager
def serving(handler):
    """Answers requests at `url` with this class of handler."""
    with Server(("127.0.0.1", int(port)), handler) as server:
        threading.Thread(target=server.serve_forever, daemon=True).start()
        try:
            yield
        finally:
            server.shutdown()


@contextlib.contextmanager
def demo_store(checkout_ms):
    """Runs the demo store at `url`."""
    arguments = [sys.executable, demo / "store.py", port, str(checkout_ms)]
    with subprocess.Popen(arguments, stdout=subprocess.PIPE) as process:
        try:
            assert process.stdout.readline() == b"listening\n"
            yield
        finally:
            process.kill()
