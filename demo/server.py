"""A results server for the demo and the tests: python3 demo/server.py PORT

It keeps its files in memory, listens only on loopback, and stops after ten minutes.
"""
import hashlib
import sys
import threading
from http.server import BaseHTTPRequestHandler, ThreadingHTTPServer

TOKEN = "demo"


def etag(contents):
    return f'"{hashlib.sha256(contents).hexdigest()}"'


class Store(BaseHTTPRequestHandler):
    protocol_version = "HTTP/1.1"
    disable_nagle_algorithm = True
    files = {}
    lock = threading.Lock()

    def do_GET(self):
        contents = self.files.get(self.path)
        if contents is None:
            self.reply(404)
        else:
            self.reply(200, contents)

    def do_PUT(self):
        contents = self.rfile.read(int(self.headers["Content-Length"]))
        with self.lock:
            status = self.store(contents)
        self.reply(status)

    def store(self, contents):
        if self.headers["Authorization"] != f"Bearer {TOKEN}":
            return 401

        old = self.files.get(self.path)
        wanted = self.headers["If-Match"]
        if wanted and (old is None or wanted != etag(old)):
            return 412
        if self.headers["If-None-Match"] == "*" and old is not None:
            return 412

        self.files[self.path] = contents
        return 201 if old is None else 200

    def reply(self, status, contents=b""):
        self.send_response(status)
        self.send_header("Content-Length", str(len(contents)))
        if contents:
            self.send_header("Content-Type", "application/json")
            self.send_header("ETag", etag(contents))
        self.end_headers()
        self.wfile.write(contents)

    def log_message(self, *_):
        pass


class Server(ThreadingHTTPServer):
    request_queue_size = 64

    def handle_error(self, request, address):
        # A run that fails hangs up on its other uploads.
        if not isinstance(sys.exc_info()[1], ConnectionError):
            super().handle_error(request, address)


def start(port):
    """Serves in the background until this process ends."""
    server = Server(("127.0.0.1", port), Store)
    threading.Thread(target=server.serve_forever, daemon=True).start()


if __name__ == "__main__":
    start(int(sys.argv[1]))
    threading.Event().wait(600)
