"""Starts, calls and kills the built server, for the scripts here and in slow/. It isn't a test."""
import http.client
import json
import os
import re
import subprocess
import threading
import time
from collections import defaultdict
from concurrent.futures import ThreadPoolExecutor
from contextlib import contextmanager

PASSWORD = "a long password"


class DidNotStart(Exception):
    """The server ended before it was ready. server.log says why."""


class Server:
    """The program that PROGRAM names, on PORT. Its users' tokens and its timings outlast a restart.

    `settings` are environment variables, which apply to every start."""

    def __init__(self, **settings):
        self.program = os.path.abspath(os.environ["PROGRAM"])
        self.port = int(os.environ["PORT"])
        self.settings = {"REFEREE_NAME": "ref", "REFEREE_PASSWORD": PASSWORD, **settings}
        self.tokens = {}
        self.slowest = defaultdict(float)
        self.per_thread = threading.local()

    @contextmanager
    def running(self, **more_settings):
        """Starts the server, gives the block its process, and kills it when the block ends."""
        env = {**os.environ, **self.settings, **more_settings}
        began = time.monotonic()
        with open("server.log", "a") as log:
            process = subprocess.Popen([self.program], env=env, stdout=subprocess.PIPE, stderr=log)
        try:
            if not process.stdout.readline():
                raise DidNotStart()
            self.record_time("start", began)
            yield process
        finally:
            self.per_thread = threading.local()  # This drops every thread's connection.
            process.kill()
            process.wait()

    def send(self, path, body=None, by=None, refused=None):
        """Returns the reply's bytes. The call has to succeed, or else get the status in `refused`.

        With no `body` it's a GET, and with `{}` it's a POST whose body is empty."""
        if not hasattr(self.per_thread, "connection"):
            self.per_thread.connection = http.client.HTTPConnection("127.0.0.1", self.port)
        connection = self.per_thread.connection
        method = "GET" if body is None else "POST"
        headers = {"content-type": "application/json"}
        if by:
            headers["authorization"] = f"Bearer {self.tokens[by]}"
        began = time.monotonic()
        connection.request(method, path, json.dumps(body) if body else None, headers)
        response = connection.getresponse()
        text = response.read()
        is_expected = response.status == refused if refused else response.status < 300
        assert is_expected, (path, response.status, text)
        route = re.sub(r"[0-9a-f]{32}|p\d{5}|(?<=at=).*|(?<=from=).*", "_", path)
        self.record_time(f"{method} {route}", began)
        return text

    def call(self, path, body=None, by=None, refused=None):
        """The same as `send`, for a reply in JSON."""
        return json.loads(self.send(path, body, by, refused))

    def sign_in(self, path, name):
        self.tokens[name] = self.call(path, {"name": name, "password": PASSWORD})["token"]

    def record_time(self, what, began):
        self.slowest[what] = max(self.slowest[what], time.monotonic() - began)

    def print_slowest(self):
        for what, seconds in sorted(self.slowest.items()):
            print(f"{seconds * 1000:6.0f} ms  {what}")


def in_parallel(threads, step, items):
    with ThreadPoolExecutor(threads) as pool:
        list(pool.map(step, items))
