"""A pretend news site to try the worker on: two servers, a publisher and some readers.

It listens on 127.0.0.1:8700, prints the shares that it's sent, and stops after five minutes.
Readers prefer short headlines, and click more in the first position.
"""
import json, random, threading, time, uuid
from http.server import BaseHTTPRequestHandler, ThreadingHTTPServer
from urllib.parse import parse_qs, urlparse

lock = threading.Lock()
front_page = {}
logs = {"/east/events": [], "/west/events": []}


def now_ms():
    return int(time.time() * 1000)


def read(story, shares):
    """One reader sees a headline, and may click within two seconds, on either server."""
    [shown] = random.choices(shares, [share["share"] for share in shares])
    position = random.randint(1, 3)
    view = {"story": story, "view": uuid.uuid4().hex, "at": now_ms()}
    events = [{**view, "type": "view", "headline": shown["headline"], "position": position}]
    if random.random() < 4 / len(shown["text"]) / position:
        events.append({**view, "type": "click", "at": view["at"] + random.randrange(2000)})
    for event in events:
        random.choice(list(logs.values())).append(event)


class Site(BaseHTTPRequestHandler):
    def do_GET(self):
        url = urlparse(self.path)
        start = int(parse_qs(url.query)["from"][0])
        with lock:
            until = now_ms()
            events = [event for event in logs[url.path] if start <= event["at"] < until]
        self.reply({"events": events, "until": until})

    def do_POST(self):
        update = json.loads(self.rfile.read(int(self.headers["content-length"])))
        with lock:
            if update["version"] > front_page.get(update["story"], {"version": 0})["version"]:
                front_page[update["story"]] = update
                shares = [f"{share['share']:.0%} {share['text']}" for share in update["shares"]]
                print(f"{update['story']}: {' | '.join(shares)}", flush=True)
        self.reply({})

    def reply(self, value):
        body = json.dumps(value).encode()
        self.send_response(200)
        self.send_header("content-length", str(len(body)))
        self.end_headers()
        self.wfile.write(body)

    def log_message(self, *_):
        pass


server = ThreadingHTTPServer(("127.0.0.1", 8700), Site)
threading.Thread(target=server.serve_forever, daemon=True).start()
for _ in range(3000):
    time.sleep(0.1)
    with lock:
        for story, update in front_page.items():
            for _ in range(50 if update["shares"] else 0):
                read(story, update["shares"])
