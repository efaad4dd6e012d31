"""An invented filing agency to try the brake against. It listens on this machine only."""
import argparse
import http.server
import json
import random
import threading
import time
import urllib.parse


class Agency:
    """Rejects the returns that have every feature of `fault`, and 3% of the others."""

    def __init__(self, port, fault, delay):
        self.fault = set(fault)
        self.delay = delay
        self.filed = {}
        self.feed = []
        self.lock = threading.Lock()
        self.random = random.Random(1)
        self.server = http.server.ThreadingHTTPServer(("127.0.0.1", port), Handler)
        self.server.agency = self
        threading.Thread(target=self.server.serve_forever, daemon=True).start()

    def repair(self):
        with self.lock:
            self.fault = set()

    def take(self, returns):
        with self.lock:
            for filing in returns:
                if filing["id"] in self.filed:
                    continue
                self.filed[filing["id"]] = filing
                verdict = {"id": filing["id"], "accepted": True}
                if self.fault and self.fault <= set(filing["features"]):
                    verdict.update(accepted=False, reason="E42 a schedule doesn't match its schema")
                elif self.random.random() < 0.03:
                    verdict.update(accepted=False, reason="E07 the name doesn't match our records")
                self.feed.append((time.monotonic() + self.delay, verdict))

    def page(self, after):
        with self.lock:
            now = time.monotonic()
            verdicts = [verdict for due, verdict in self.feed[after:after + 1000] if due <= now]
            return {"verdicts": verdicts, "next": after + len(verdicts)}


class Handler(http.server.BaseHTTPRequestHandler):
    def do_POST(self):
        body = self.rfile.read(int(self.headers["Content-Length"]))
        self.server.agency.take(json.loads(body)["returns"])
        self.reply({})

    def do_GET(self):
        query = urllib.parse.parse_qs(urllib.parse.urlparse(self.path).query)
        self.reply(self.server.agency.page(int(query["after"][0])))

    def reply(self, value):
        body = json.dumps(value).encode()
        try:
            self.send_response(200)
            self.send_header("Content-Length", str(len(body)))
            self.end_headers()
            self.wfile.write(body)
        except ConnectionError:
            pass  # The worker was stopped in the middle of its call.

    def log_message(self, *_):
        pass


if __name__ == "__main__":
    parser = argparse.ArgumentParser(description=__doc__)
    parser.add_argument("--port", type=int, default=8400)
    port = parser.parse_args().port
    agency = Agency(port, fault=["edition:27.2", "region:north"], delay=2)
    stop_at = time.monotonic() + 600
    while not agency.filed and time.monotonic() < stop_at:
        time.sleep(0.1)
    time.sleep(20)  # The fault lasts this long from the first return.
    agency.repair()
    time.sleep(max(stop_at - time.monotonic(), 0))
