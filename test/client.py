"""Starts the built server and calls it, for the scripts in this folder."""
import contextlib
import http.client
import itertools
import json
import os
import subprocess
import tempfile
import threading
import time
from concurrent.futures import ThreadPoolExecutor

EMPTY_PROFILE = {"rows": 0, "columns": {}}
PORT = int(os.environ["PORT"])


def compact(value):
    return json.dumps(value, separators=(",", ":"))


def connect():
    return http.client.HTTPConnection("127.0.0.1", PORT, timeout=60)


class Server:
    def __init__(self, settings):
        self.settings = settings

    def start(self):
        environment = {**os.environ, **self.settings}
        self.process = subprocess.Popen([os.environ["PROGRAM"]], stdout=subprocess.PIPE, env=environment)
        self.threads = threading.local()
        assert self.process.stdout.readline(), "the server didn't start"

    def kill(self):
        self.process.kill()
        self.process.wait()

    def stop(self):
        self.process.terminate()
        assert self.process.wait(30) == 0, "the server didn't stop cleanly"

    def kill_and_start(self):
        self.kill()
        self.start()

    def stop_and_start(self):
        self.stop()
        self.start()

    def send(self, cookie, method, path, body=None):
        """Each thread keeps its connection. A body that's a str is already JSON."""
        if not hasattr(self.threads, "connection"):
            self.threads.connection = connect()
        text = body if body is None or isinstance(body, str) else compact(body)
        self.threads.connection.request(method, path, text, {"content-type": "application/json", "cookie": cookie})
        response = self.threads.connection.getresponse()
        response.text = response.read().decode()
        return response


@contextlib.contextmanager
def new_server(memory=None):
    """Runs a server that has no data yet. Without `memory`, it has its default limit."""
    with tempfile.TemporaryDirectory(dir=".") as data:
        server = Server({"DATA": data, "STET_MEMORY": memory} if memory else {"DATA": data})
        server.start()
        try:
            yield server
        finally:
            server.kill()


class Account:
    def __init__(self, server, name):
        self.server, self.credentials = server, {"name": name, "password": "a long password"}
        self.log_in("/join")

    def log_in(self, path="/login"):
        response = self.server.send("", "POST", path, self.credentials)
        assert response.status < 300, f"{path}: {response.status} {response.text}"
        self.cookie = response.getheader("set-cookie").split(";")[0]

    def send(self, method, path, body=None):
        return self.server.send(self.cookie, method, path, body)

    def call(self, status, method, path, body=None, label=None):
        """Expects this status, and returns the reply's JSON or text. With a label, it prints the time taken."""
        began = time.monotonic()
        response = self.send(method, path, body)
        if label:
            print(f"{time.monotonic() - began:6.3f} s  {label}", flush=True)
        assert response.status == status, f"{method} {path}: {response.status} {response.text[:200]}"
        return json.loads(response.text) if response.text.startswith("{") else response.text

    @contextlib.contextmanager
    def events(self, path):
        """Opens a stream on a connection of its own, and gives an iterator over its events."""
        with contextlib.closing(connect()) as connection:
            connection.request("GET", path, headers={"cookie": self.cookie})
            with connection.getresponse() as stream:
                yield (line for line in stream if line.startswith(b"event:"))

    def put_until_refused(self, pattern, body, callers=4):
        """Puts the body at numbered paths. Returns those that got 201, and the set of other statuses."""
        numbers, saved, refusals, text = itertools.count(), [], set(), compact(body)

        def keep_putting(_):
            while not refusals:
                path = pattern.format(next(numbers))
                status = self.send("PUT", path, text).status
                saved.append(path) if status == 201 else refusals.add(status)

        at_once(keep_putting, range(callers), callers)
        return saved, refusals

    def expect_texts(self, paths, body):
        shown = f'"definition":{compact({"extends": [], "columns": {}, **body})}}}'
        for path in paths:
            response = self.send("GET", path)
            assert response.status == 200 and response.text.endswith(shown), f"{path}: {response.text[:200]}"

    def expect_too_much(self, status, error, name, meanwhile=lambda: None):
        """Previews and safely saves a harmless edit to the definition `name`, and expects this error."""
        path, body = f"/definitions/{name}", {"max_rows": 9}
        before = self.call(200, "GET", path)
        with ThreadPoolExecutor() as pool:
            replies = [
                pool.submit(self.call, status, "POST", f"{path}/preview", body, f"refuse a preview: {status}"),
                pool.submit(self.call, status, "PUT", f"{path}?safe=true", body, f"refuse a safe save: {status}"),
            ]
            meanwhile()
        assert [reply.result()["error"] for reply in replies] == [error, error]
        assert self.call(200, "GET", path) == before
        self.call(200, "PUT", path, body)


def fill_with_texts(server, body, callers=4):
    """Has new accounts fill their quotas of definitions and contracts with this body, up to the first 507.

    Returns an account and its paths for each quota, of which the last isn't full.
    """
    saved = []
    for number in itertools.count():
        account = Account(server, f"team{number}")
        for pattern in [f"/definitions/d{number}-{{}}", f"/datasets/d{number}-{{}}/contract"]:
            paths, refusals = account.put_until_refused(pattern, body, callers)
            saved.append((account, paths))
            if refusals == {507}:
                return saved
            assert refusals == {409}, refusals


def at_once(work, items, callers=8):
    with ThreadPoolExecutor(callers) as pool:
        return list(pool.map(work, items))
