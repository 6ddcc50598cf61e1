"""Starts and calls the built server, for the scripts in this folder."""
import contextlib
import http.client
import json
import os
import subprocess
import sys

ADMIN = {"name": "head", "password": "head password"}


@contextlib.contextmanager
def server(folder, **settings):
    """Runs the server on that data folder, and kills it afterward."""
    settings |= {"DATA": folder, "ADMIN_NAME": ADMIN["name"], "ADMIN_PASSWORD": ADMIN["password"]}
    process = subprocess.Popen([os.environ["PROGRAM"]], env=os.environ | settings,
                               stdout=subprocess.PIPE, stderr=subprocess.DEVNULL)
    try:
        if not process.stdout.readline():
            sys.exit("the server didn't start")
        yield
    finally:
        process.kill()
        process.wait()


class Client:
    def __init__(self, login, path="/login"):
        self.headers = {"content-type": "application/json"}
        self.headers["authorization"] = "Bearer " + self.call(200, "POST", path, login)["token"]

    def call(self, status, method, path, body=None, headers={}):
        with contextlib.closing(http.client.HTTPConnection("127.0.0.1", int(os.environ["PORT"]))) as connection:
            connection.request(method, path, body and json.dumps(body), self.headers | headers)
            response = connection.getresponse()
            text = response.read()
        assert response.status == status, (method, path, response.status, text[:300])
        return json.loads(text)

    def history(self, scale):
        """Yields a scale's revisions, from all of the pages."""
        cursor = ""
        while cursor is not None:
            page = self.call(200, "GET", f"/scales/{scale}/revisions?from={cursor}")
            yield from page["revisions"]
            cursor = page.get("next")


def enroll(name, role):
    member = Client({"name": name, "password": f"{name} password"}, "/join")
    Client(ADMIN).call(200, "PUT", f"/members/{name}/role", {"role": role})
    return member
