#!/usr/bin/env python3
"""Runs the built worker against 20 servers over real HTTP, and checks that its counts are exact.

Every view is on two servers and every click on two others. Set VIEWS for a larger run.
"""
import json, os, resource, subprocess, sys, threading, time
from http.server import BaseHTTPRequestHandler, ThreadingHTTPServer
from urllib.parse import parse_qs, urlparse

PROGRAM, PORT = os.environ["PROGRAM"], int(os.environ["PORT"])
VIEWS = int(os.environ.get("VIEWS", 400_000))
SERVERS, SPAN_MS, LEAD_MS = 20, 2000, 1000
PER_MS = VIEWS // SPAN_MS
assert PER_MS % 40 == 0, "VIEWS has to be a multiple of 80,000"
published = []  # Each item is the time in milliseconds, and the update.


def now_ms():
    return int(time.time() * 1000)


def events_at(server, at):
    """Both headlines get the same views in both positions, and one in ten is clicked."""
    if not published or not 0 <= at - published[0][0] - LEAD_MS < SPAN_MS:
        return
    for n in range(server % 10, PER_MS, 10):
        yield (f'{{"type":"view","story":"big","view":"{at}-{n}","at":{at},'
               f'"headline":{1 + n % 2},"position":{1 + n // 2 % 2}}}')
    if at % 100 == server % 10 * 10:
        for n in range(PER_MS):
            yield f'{{"type":"click","story":"big","view":"{at}-{n}","at":{at}}}'


class Site(BaseHTTPRequestHandler):
    protocol_version = "HTTP/1.1"

    def do_GET(self):
        url = urlparse(self.path)
        server, start = int(url.path.split("/")[1]), int(parse_qs(url.query)["from"][0])
        now = now_ms()
        if not published:
            return self.reply(json.dumps({"events": [], "until": now}))
        start = max(start, published[0][0])
        until = min(start + 100, now)
        events = ",".join(e for at in range(start, until) for e in events_at(server, at))
        more = json.dumps(until < now)
        self.reply(f'{{"events":[{events}],"until":{until},"more":{more}}}')

    def do_POST(self):
        update = json.loads(self.rfile.read(int(self.headers["content-length"])))
        if update["version"] > 1:  # The first has only the headline that a queued story shows.
            published.append((now_ms(), update))
        self.reply("{}")

    def reply(self, text):
        body = text.encode()
        self.send_response(200)
        self.send_header("content-length", str(len(body)))
        self.end_headers()
        self.wfile.write(body)

    def log_message(self, *_):
        pass


class Server(ThreadingHTTPServer):
    request_queue_size = 64

    def handle_error(self, request, address):
        if not isinstance(sys.exc_info()[1], ConnectionError):  # The worker is stopped at the end.
            super().handle_error(request, address)


def command(*words):
    return subprocess.run([PROGRAM, *words], check=True, capture_output=True, text=True).stdout


threading.Thread(target=Server(("127.0.0.1", PORT), Site).serve_forever, daemon=True).start()
url = f"http://127.0.0.1:{PORT}"
command("submit", "big", "A", "B")
options = ["--publisher", url, "--wait", "1s", "--duration", "4s", "--pace", "500ms"]
for server in range(SERVERS):
    options += ["--server", f"{url}/{server}"]
worker = subprocess.Popen([PROGRAM, "run", *options])
try:
    deadline = time.monotonic() + 240
    while len(published) < 2:
        assert worker.poll() is None and time.monotonic() < deadline, "the trial didn't end"
        time.sleep(0.1)
finally:
    worker.terminate()
    worker.wait()

usage = resource.getrusage(resource.RUSAGE_CHILDREN)
print(f"{VIEWS} views: {usage.ru_utime + usage.ru_stime:.1f} s of CPU, {usage.ru_maxrss >> 10} MB")
status = command("status", "big")
assert "no clear difference" in status, status
assert status.count(f": {VIEWS // 40} of {VIEWS // 4} clicked") == 4, status
assert published[1][1]["shares"] == [{"headline": 1, "text": "A", "share": 1}], published
