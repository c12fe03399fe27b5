#!/usr/bin/env python3
"""Runs the built worker against peers that end their answers badly, over real HTTP and HTTPS.

The fake peers in src/ can only send whole answers. None of these sends TLS's close_notify.
"""
import gzip, json, os, shutil, socket, ssl, subprocess, sys, tempfile, threading, time
from concurrent.futures import ThreadPoolExecutor
from contextlib import contextmanager

PROGRAM = os.environ["PROGRAM"]
if not shutil.which("openssl"):
    with open(os.environ["SKIP_FILE"], "w") as skip:
        skip.write("openssl is needed to make a certificate")
    sys.exit()

subprocess.run(
    "openssl req -x509 -newkey ec -pkeyopt ec_paramgen_curve:P-256 -nodes -keyout key.pem "
    "-out cert.pem -subj /CN=test -addext subjectAltName=IP:127.0.0.1 "
    "-addext basicConstraints=critical,CA:FALSE".split(), check=True, capture_output=True)
TLS = ssl.SSLContext(ssl.PROTOCOL_TLS_SERVER)
TLS.load_cert_chain("cert.pem", "key.pem")


@contextmanager
def peer(scheme, answer):
    """Yields its URL and the requests so far, each as its time and body. `answer` is given those,
    and returns the pieces to send: bytes, or a number of seconds to pause."""
    requests = []

    def serve(connection):
        try:
            if scheme == "https":
                connection = TLS.wrap_socket(connection, server_side=True)
            with connection.makefile("rb") as reader:
                length = 0
                while (line := reader.readline().lower()).strip():
                    if line.startswith(b"content-length:"):
                        length = int(line.split(b":")[1])
                requests.append((time.monotonic(), reader.read(length)))
            for piece in answer(requests):
                connection.sendall(piece) if isinstance(piece, bytes) else time.sleep(piece)
        except OSError:
            pass  # The worker needn't read all of an answer.
        finally:
            connection.close()

    def listen():
        try:
            while True:
                threading.Thread(target=serve, args=[listener.accept()[0]], daemon=True).start()
        except OSError:
            pass  # The case has ended.

    with socket.create_server(("127.0.0.1", 0)) as listener:
        threading.Thread(target=listen, daemon=True).start()
        yield f"{scheme}://127.0.0.1:{listener.getsockname()[1]}", requests
        listener.shutdown(socket.SHUT_RDWR)


@contextmanager
def worker(publisher, server):
    """Runs the worker on one story, and yields a function that returns the story's status."""
    command = [PROGRAM, "--dir", tempfile.mkdtemp(dir=".")]
    subprocess.run([*command, "submit", "s", "A", "B"], check=True)
    options = f"--publisher {publisher} --server {server} --pace 100ms --wait 1s --duration 2s"
    process = subprocess.Popen([*command, "run", *options.split()], stderr=subprocess.DEVNULL,
                               env={**os.environ, "SSL_CERT_FILE": os.path.abspath("cert.pem")})
    try:
        yield lambda: subprocess.check_output([*command, "status", "s"], text=True)
    finally:
        process.terminate()
        process.wait()


def wait_for(condition):
    deadline = time.monotonic() + 30
    while not condition():
        assert time.monotonic() < deadline, "it never happened"
        time.sleep(0.1)


# What follows an answer's status line and any Retry-After.
ENDINGS = {
    "no length": [b"\r\n"],
    "cut short": [b"Content-Length: 9\r\n\r\nab"],
    "stalls": [b"Content-Length: 9\r\n\r\nab", 20],
    "whole": [b"Content-Length: 2\r\n\r\n{}"],
    "never closes": [b"\r\n", 20],
    "no last chunk": [b"Transfer-Encoding: chunked\r\n\r\n2\r\nab\r\n"],
    "bad chunk": [b"Transfer-Encoding: chunked\r\n\r\nzz\r\n"],
    "huge": [b"\r\n", bytes(20 << 20)],
}


def check_publisher(scheme, ending, status, pause=0):
    """The first answer has that status and asks for 2 s, and the later ones are 200s. `pause` comes
    between its status and its headers."""
    def answer(requests):
        if len(requests) > 1:
            return [b"HTTP/1.1 200 OK\r\n", *ENDINGS[ending]]
        return [b"HTTP/1.1 %d X\r\n" % status, pause, b"Retry-After: 2\r\n", *ENDINGS[ending]]

    with peer(scheme, answer) as (url, requests), peer("http", lambda _: []) as (server, _):
        with worker(url, server) as story:
            wait_for(lambda: len(requests) > 3 or story().startswith("s: running"))
    versions = [json.loads(body)["version"] for _, body in requests]
    assert versions == ([1, 2] if status == 200 else [1, 1, 2]), f"it sent versions {versions}"
    assert requests[1][0] - requests[0][0] >= 2, "it didn't wait for Retry-After"


def page():
    return b'{"until":%d,"events":[{"score":nan}]}' % (time.time() * 1000)


# The headers and body of a page, which is cut short by leaving off the end of the body.
FORMS = {
    "no length": lambda: (b"", page()),
    "gzip": lambda: (b"Content-Encoding: gzip\r\n", gzip.compress(page())),
    "length": lambda: (b"Content-Length: %d\r\n" % (len(page()) + 1), page() + b"\n"),
}


def check_server(scheme, form):
    """Pages are cut short until the trial is overdue, and then they're whole."""
    mended = threading.Event()

    def answer(requests):
        headers, body = FORMS[form]()
        missing = 0 if mended.is_set() else 1 + len(requests) % 3
        return [b"HTTP/1.0 200 OK\r\n" + headers + b"\r\n" + body[:len(body) - missing]]

    with peer("http", lambda _: [b"HTTP/1.1 204 OK\r\n\r\n"]) as (publisher, _):
        with peer(scheme, answer) as (server, _), worker(publisher, server) as story:
            wait_for(lambda: not story().startswith(("s: queued", "s: starting")))
            time.sleep(7)
            assert story().startswith("s: running"), "a page that was cut short counted"
            mended.set()
            wait_for(lambda: story().startswith("s: no clear difference"))


SCHEMES = ["http", "https"]
CASES = [(check_server, scheme, form) for scheme in SCHEMES for form in FORMS] + [
    (check_publisher, scheme, ending, status)
    for scheme in SCHEMES for ending in ENDINGS for status in [200, 429, 503]]
CASES += [(check_publisher, scheme, "stalls", 429, 0.5) for scheme in SCHEMES]

with ThreadPoolExecutor(16) as pool:
    runs = [(check.__name__, case, pool.submit(check, *case)) for check, *case in CASES]
failures = [f"{name}{case}: {run.exception()!r}" for name, case, run in runs if run.exception()]
sys.exit("\n".join(failures) or None)
