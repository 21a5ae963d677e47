# What the scripts share: starting the built server, and calling it as the page would.
import http.client
import json
import os
import re
import subprocess
import time
import uuid
from contextlib import contextmanager

PORT = int(os.environ["PORT"])


class Client:
    def __init__(self):
        self.cookie = ""
        self.connect()

    def connect(self):
        self.connection = http.client.HTTPConnection("127.0.0.1", PORT, timeout=60)

    def call(self, route, **arguments):
        headers = {
            "Content-Type": "application/json",
            "Cookie": self.cookie,
            "Idempotency-Key": str(uuid.uuid4()),
        }
        self.connection.request("POST", f"/_calls/{route}", json.dumps(arguments), headers)
        response = self.connection.getresponse()
        body = response.read()
        assert response.status < 300, (route, response.status, body)
        self.cookie = response.getheader("Set-Cookie", self.cookie).split(";")[0]
        return json.loads(body) if body else None


def eventually(find):
    for _ in range(600):
        if found := find():
            return found
        time.sleep(0.05)
    raise TimeoutError(log()[-2_000:])


def log():
    with open("server.log") as file:
        return file.read()


def is_up():
    try:
        Client().connection.connect()
        return True
    except OSError:
        return False


# Runs the built server, on the current folder's data, for as long as the `with` lasts.
@contextmanager
def running_server():
    settings = {
        "ADMIN_EMAIL": "admin@example.com",
        "ADMIN_PASSWORD": "a-password",
        "SMTP": "log",
        "MAIL_FROM": "app@example.com",
        "SITE_URL": "https://app.example",
        "STET_BEHIND_PROXY": "none",
    }
    with open("server.log", "w") as output:
        server = subprocess.Popen(
            [os.environ["PROGRAM"]], env=os.environ | settings, stdout=output, stderr=output
        )
    try:
        eventually(is_up)
        yield
    finally:
        server.terminate()
        server.wait()


def signed_in(name):
    client = Client()
    client.call("account/sign_in", email=f"{name}@example.com", password="a-password")
    return client


def invited(admin, name, role):
    already_logged = len(log())
    admin.call("people/invite", name=name, email=f"{name}@example.com", role=role)
    code = eventually(lambda: re.search(r"/reset#([\w.-]+)", log()[already_logged:]))
    Client().call("reset/set_password", code=code[1], password="a-password")
    return signed_in(name)
