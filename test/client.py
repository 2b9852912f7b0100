"""Starts the built server and calls it, for the scripts in this folder."""
import http.client
import json
import os
import subprocess
import time
from concurrent.futures import ThreadPoolExecutor

cookie = ""


def start():
    server = subprocess.Popen([os.environ["PROGRAM"]], stdout=subprocess.PIPE)
    assert server.stdout.readline(), "the server didn't start"
    return server


def compact(value):
    return json.dumps(value, separators=(",", ":"))


def send(method, path, body=None):
    connection = http.client.HTTPConnection("127.0.0.1", int(os.environ["PORT"]), timeout=60)
    headers = {"content-type": "application/json", "cookie": cookie}
    connection.request(method, path, None if body is None else compact(body), headers)
    return connection.getresponse()


def call(status, method, path, body=None, label=None):
    began = time.monotonic()
    response = send(method, path, body)
    text = response.read().decode()
    if label:
        print(f"{time.monotonic() - began:6.3f} s  {label}", flush=True)
    assert response.status == status, f"{method} {path}: {response.status} {text[:200]}"
    return json.loads(text) if text.startswith("{") else text


def sign_up(name):
    global cookie
    response = send("POST", "/join", {"name": name, "password": "a long password"})
    cookie = response.getheader("set-cookie").split(";")[0]


def expect_too_much(status, error, name, meanwhile=lambda: None):
    """Previews and safely saves a harmless edit to the definition `name`, and expects this error."""
    path, body = f"/definitions/{name}", {"max_rows": 9}
    before = call(200, "GET", path)
    with ThreadPoolExecutor() as pool:
        replies = [
            pool.submit(call, status, "POST", f"{path}/preview", body, f"refuse a preview: {status}"),
            pool.submit(call, status, "PUT", f"{path}?safe=true", body, f"refuse a safe save: {status}"),
        ]
        meanwhile()
    assert [reply.result()["error"] for reply in replies] == [error, error]
    assert call(200, "GET", path) == before
    call(200, "PUT", path, body)
