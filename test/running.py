"""Starts and calls the built server, for the scripts in this folder and in slow/."""
import contextlib
import http.client
import json
import os
import select
import subprocess
import sys
import threading
import time

ADMIN = {"name": "head", "password": "head password"}
LONGEST_REMARK = "é" * 1_000


def longest_name(end):
    """A name may have 100 characters, of up to four bytes each."""
    return end.rjust(100, "🪨")


def number(i):
    """Returns a longest name that sorts as i does."""
    return longest_name(f"{i:06}")


@contextlib.contextmanager
def server(folder, admin=ADMIN, **settings):
    """Runs the server on that data folder, and kills it afterward."""
    settings |= {"DATA": folder, "ADMIN_NAME": admin["name"], "ADMIN_PASSWORD": admin["password"]}
    process = subprocess.Popen([os.environ["PROGRAM"]], env=os.environ | settings,
                               stdout=subprocess.PIPE, stderr=subprocess.DEVNULL)
    try:
        if not process.stdout.readline():
            sys.exit("the server didn't start")
        yield
    finally:
        process.kill()
        process.wait()


class Connection(threading.local):
    """Each thread keeps one open, since a full catalog takes more requests than there are ports."""

    def __init__(self):
        self.own = http.client.HTTPConnection("127.0.0.1", int(os.environ["PORT"]))

    def send(self, *request):
        # Between replies, there's only something to read if the server has hung up or been killed.
        if self.own.sock and select.select([self.own.sock], [], [], 0)[0]:
            self.own.close()
        self.own.request(*request)
        return self.own.getresponse()


connection = Connection()


class Client:
    def __init__(self, login, path="/login"):
        self.headers = {"content-type": "application/json"}
        self.headers["authorization"] = "Bearer " + self.call(200, "POST", path, login)["token"]

    def call(self, status, method, path, body=None, headers={}):
        sent = body and json.dumps(body, ensure_ascii=False).encode()
        response = connection.send(method, path, sent, self.headers | headers)
        text = response.read()
        assert response.status == status, (method, path, response.status, text[:300])
        return json.loads(text)

    def timed(self, what, *request):
        """Makes a call, and prints how long it took."""
        start = time.monotonic()
        reply = self.call(*request)
        print(f"{time.monotonic() - start:6.3f} s  {what}", flush=True)
        return reply

    def follow(self, path, field, timed_as=None):
        """Yields the items in that field, from every page of a list or a search."""
        cursor = ""
        while cursor is not None:
            request = 200, "GET", f"{path}{'&' if '?' in path else '?'}from={cursor}"
            page = self.timed(timed_as, *request) if timed_as else self.call(*request)
            yield from page[field]
            cursor = page.get("next")

    def history(self, scale):
        return self.follow(f"/scales/{scale}/revisions", "revisions")


def enroll(name, role):
    member = Client({"name": name, "password": f"{name} password"}, "/join")
    Client(ADMIN).call(200, "PUT", f"/members/{name}/role", {"role": role})
    return member
