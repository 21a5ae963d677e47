#!/usr/bin/env python3
# Has 20,000 replies go straight out on the built server, and then reads and times Sent alone.
import time
from concurrent.futures import ThreadPoolExecutor

from desk import Client, invited, running_server, signed_in

AGENTS, QUESTIONS_EACH, REPLIES_EACH = 10, 50, 2_000


def send_replies(agent, customer, admin, topic_id):
    reviewer = Client()
    reviewer.cookie = admin.cookie
    ids = [
        customer.call("questions/ask", topic_id=topic_id, subject="A charge", text="Help!")
        for _ in range(QUESTIONS_EACH)
    ]
    submitted = sent = 0
    while sent < REPLIES_EACH:
        number, position = divmod(submitted, QUESTIONS_EACH)
        seen = {"question_id": ids[position], "message_count": number + 1}
        submitted += 1
        if agent.call("replies/submit", seen=seen, text="Of course.") == "straight_out":
            sent += 1
        else:
            reading = seen | {"number": number, "text": "Of course."}
            reviewer.call("reviews/pass", seen=reading, comment="")


# Each agent answers the questions of the one before, and half of them work in each of two topics.
def fill_desk(admin):
    topic_ids = [topic["id"] for topic in admin.call("topics/list")]
    agents = [invited(admin, f"agent{i}", "agent") for i in range(AGENTS)]

    def work(i):
        customer = Client()
        customer.cookie = agents[i - 1].cookie
        agents[i].connect()
        send_replies(agents[i], customer, admin, topic_ids[i % 2])

    with ThreadPoolExecutor(AGENTS) as pool:
        list(pool.map(work, range(AGENTS)))
    admin.connect()
    return topic_ids


def check_page(admin, total, rows, **query):
    times = []
    for _ in range(5):
        began = time.monotonic()
        page = admin.call("sent_alone/list", status="unchecked", query=query | {"page_size": 25})
        times.append(time.monotonic() - began)

    print(f"{query}: {page['total']} replies, in {min(times) * 1_000:.1f} ms")
    assert (page["total"], len(page["rows"])) == (total, rows)
    assert min(times) < 0.25


def main():
    with running_server():
        admin = signed_in("admin")
        topic_ids = fill_desk(admin)
        agent_id = admin.call("sent_alone/agents")[0]["value"]
        check_page(admin, 20_000, 25)
        check_page(admin, 20_000, 25, page=800)
        check_page(admin, 10_000, 25, filter=f"topic:{topic_ids[0]}")
        check_page(admin, 2_000, 25, filter=f"agent:{agent_id}")
        check_page(admin, 0, 0, filter=f"agent:{agent_id},topic:{topic_ids[2]}")


if __name__ == "__main__":
    main()
