#!/usr/bin/env python3
# Has 20,000 replies go straight out on the built server, and then reads and times Sent alone.
import http.client
import json
import os
import re
import subprocess
import time
import uuid
from concurrent.futures import ThreadPoolExecutor

PORT = int(os.environ["PORT"])
AGENTS, QUESTIONS_EACH, REPLIES_EACH = 10, 50, 2_000


class Client:
    def __init__(self):
        self.cookie = ""
        self.connect()

    def connect(self):
        self.connection = http.client.HTTPConnection("127.0.0.1", PORT, timeout=60)

    def call(self, route, **arguments):
        headers = {
            "Content-Type": "application/json",
            "Cookie": self.cookie,
            "Idempotency-Key": str(uuid.uuid4()),
        }
        self.connection.request("POST", f"/_calls/{route}", json.dumps(arguments), headers)
        response = self.connection.getresponse()
        body = response.read()
        assert response.status < 300, (route, response.status, body)
        self.cookie = response.getheader("Set-Cookie", self.cookie).split(";")[0]
        return json.loads(body) if body else None


def eventually(find):
    for _ in range(600):
        if found := find():
            return found
        time.sleep(0.05)
    raise TimeoutError(log()[-2_000:])


def log():
    with open("server.log") as file:
        return file.read()


def is_up():
    try:
        Client().connection.connect()
        return True
    except OSError:
        return False


def start(program):
    settings = {
        "ADMIN_EMAIL": "admin@example.com",
        "ADMIN_PASSWORD": "a-password",
        "SMTP": "log",
        "MAIL_FROM": "app@example.com",
        "SITE_URL": "https://app.example",
        "STET_BEHIND_PROXY": "none",
    }
    with open("server.log", "w") as output:
        return subprocess.Popen([program], env=os.environ | settings, stdout=output, stderr=output)


def signed_in(name):
    client = Client()
    client.call("account/sign_in", email=f"{name}@example.com", password="a-password")
    return client


def invited(admin, name, role):
    already_logged = len(log())
    admin.call("people/invite", name=name, email=f"{name}@example.com", role=role)
    code = eventually(lambda: re.search(r"/reset#([\w.-]+)", log()[already_logged:]))
    Client().call("reset/set_password", code=code[1], password="a-password")
    return signed_in(name)


def send_replies(agent, customer, admin, topic_id):
    reviewer = Client()
    reviewer.cookie = admin.cookie
    ids = [
        customer.call("questions/ask", topic_id=topic_id, subject="A charge", text="Help!")
        for _ in range(QUESTIONS_EACH)
    ]
    submitted = sent = 0
    while sent < REPLIES_EACH:
        number, position = divmod(submitted, QUESTIONS_EACH)
        seen = {"question_id": ids[position], "message_count": number + 1}
        submitted += 1
        if agent.call("replies/submit", seen=seen, text="Of course.") == "straight_out":
            sent += 1
        else:
            reading = seen | {"number": number, "text": "Of course."}
            reviewer.call("reviews/pass", seen=reading, comment="")


# Each agent answers the questions of the one before, and half of them work in each of two topics.
def fill_desk(admin):
    topic_ids = [topic["id"] for topic in admin.call("topics/list")]
    agents = [invited(admin, f"agent{i}", "agent") for i in range(AGENTS)]

    def work(i):
        customer = Client()
        customer.cookie = agents[i - 1].cookie
        agents[i].connect()
        send_replies(agents[i], customer, admin, topic_ids[i % 2])

    with ThreadPoolExecutor(AGENTS) as pool:
        list(pool.map(work, range(AGENTS)))
    admin.connect()
    return topic_ids


def check_page(admin, total, rows, **query):
    times = []
    for _ in range(5):
        began = time.monotonic()
        page = admin.call("sent_alone/list", status="unchecked", query=query | {"page_size": 25})
        times.append(time.monotonic() - began)

    print(f"{query}: {page['total']} replies, in {min(times) * 1_000:.1f} ms")
    assert (page["total"], len(page["rows"])) == (total, rows)
    assert min(times) < 0.25


def main():
    server = start(os.environ["PROGRAM"])
    try:
        eventually(is_up)
        admin = signed_in("admin")
        topic_ids = fill_desk(admin)
        agent_id = admin.call("sent_alone/agents")[0]["value"]
        check_page(admin, 20_000, 25)
        check_page(admin, 20_000, 25, page=800)
        check_page(admin, 10_000, 25, filter=f"topic:{topic_ids[0]}")
        check_page(admin, 2_000, 25, filter=f"agent:{agent_id}")
        check_page(admin, 0, 0, filter=f"agent:{agent_id},topic:{topic_ids[2]}")
    finally:
        server.terminate()
        server.wait()


if __name__ == "__main__":
    main()
