"""Starts the built server and calls it, for the scripts in this folder."""
import contextlib
import http.client
import itertools
import json
import os
import subprocess
import tempfile
import threading
import time
from concurrent.futures import ThreadPoolExecutor

EMPTY_PROFILE = {"rows": 0, "columns": {}}

cookie = ""


def start():
    server = subprocess.Popen([os.environ["PROGRAM"]], stdout=subprocess.PIPE)
    assert server.stdout.readline(), "the server didn't start"
    return server


def compact(value):
    return json.dumps(value, separators=(",", ":"))


def send(method, path, body=None):
    connection = http.client.HTTPConnection("127.0.0.1", int(os.environ["PORT"]), timeout=60)
    headers = {"content-type": "application/json", "cookie": cookie}
    connection.request(method, path, None if body is None else compact(body), headers)
    return connection.getresponse()


def call(status, method, path, body=None, label=None):
    began = time.monotonic()
    response = send(method, path, body)
    text = response.read().decode()
    if label:
        print(f"{time.monotonic() - began:6.3f} s  {label}", flush=True)
    assert response.status == status, f"{method} {path}: {response.status} {text[:200]}"
    return json.loads(text) if text.startswith("{") else text


def sign_up(name):
    global cookie
    response = send("POST", "/join", {"name": name, "password": "a long password"})
    cookie = response.getheader("set-cookie").split(";")[0]


def expect_too_much(status, error, name, meanwhile=lambda: None):
    """Previews and safely saves a harmless edit to the definition `name`, and expects this error."""
    path, body = f"/definitions/{name}", {"max_rows": 9}
    before = call(200, "GET", path)
    with ThreadPoolExecutor() as pool:
        replies = [
            pool.submit(call, status, "POST", f"{path}/preview", body, f"refuse a preview: {status}"),
            pool.submit(call, status, "PUT", f"{path}?safe=true", body, f"refuse a safe save: {status}"),
        ]
        meanwhile()
    assert [reply.result()["error"] for reply in replies] == [error, error]
    assert call(200, "GET", path) == before
    call(200, "PUT", path, body)


class Server:
    """For a script that has several accounts, or makes many thousands of calls."""

    def __init__(self):
        self.start()

    def start(self):
        self.process, self.threads = start(), threading.local()

    def kill_and_start(self):
        self.process.kill()
        self.process.wait()
        self.start()

    def stop_and_start(self):
        self.process.terminate()
        assert self.process.wait(30) == 0, "the server didn't stop cleanly"
        self.start()

    def send(self, cookie, method, path, body=None):
        """Each thread keeps its connection. A body that's a str is already JSON."""
        if not hasattr(self.threads, "connection"):
            self.threads.connection = http.client.HTTPConnection("127.0.0.1", int(os.environ["PORT"]), timeout=60)
        text = body if body is None or isinstance(body, str) else compact(body)
        self.threads.connection.request(method, path, text, {"content-type": "application/json", "cookie": cookie})
        response = self.threads.connection.getresponse()
        response.text = response.read().decode()
        return response


@contextlib.contextmanager
def new_server(memory):
    with tempfile.TemporaryDirectory(dir=".") as data:
        os.environ.update(DATA=data, STET_MEMORY=memory)
        server = Server()
        try:
            yield server
        finally:
            server.process.kill()
            server.process.wait()


class Account:
    def __init__(self, server, name):
        self.server, self.credentials = server, {"name": name, "password": "a long password"}
        self.log_in("/join")

    def log_in(self, path="/login"):
        response = self.server.send("", "POST", path, self.credentials)
        assert response.status < 300, f"{path}: {response.status} {response.text}"
        self.cookie = response.getheader("set-cookie").split(";")[0]

    def send(self, method, path, body=None):
        return self.server.send(self.cookie, method, path, body)

    def call(self, status, method, path, body=None):
        response = self.send(method, path, body)
        assert response.status == status, f"{method} {path}: {response.status} {response.text[:200]}"
        return json.loads(response.text) if response.text else None

    def put_until_refused(self, pattern, body, callers=4):
        """Puts the body at numbered paths. Returns those that got 201, and the set of other statuses."""
        numbers, saved, refusals, text = itertools.count(), [], set(), compact(body)

        def keep_putting(_):
            while not refusals:
                path = pattern.format(next(numbers))
                status = self.send("PUT", path, text).status
                saved.append(path) if status == 201 else refusals.add(status)

        at_once(keep_putting, range(callers), callers)
        return saved, refusals

    def expect_texts(self, paths, body):
        shown = f'"definition":{compact({"extends": [], "columns": {}, **body})}}}'
        for path in paths:
            response = self.send("GET", path)
            assert response.status == 200 and response.text.endswith(shown), f"{path}: {response.text[:200]}"


def at_once(work, items, callers=8):
    with ThreadPoolExecutor(callers) as pool:
        return list(pool.map(work, items))
