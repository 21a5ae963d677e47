#!/usr/bin/env python3
# Starts the built server on data that commit 107c462 saved, when text could still look blank.
# It has a subject, two held drafts, a topic, an invited name and Bo's signature that are each just
# U+200E, and a reply that went out with three blank lines before "Ann".
import os
import tarfile

from desk import running_server, signed_in

ARCHIVE = os.path.join(os.path.dirname(os.path.abspath(__file__)), "old_data.tar.gz")
UNSEEN = "\u200e"


def texts(customer, question_id):
    return [line["text"] for line in customer.call("questions/thread", id=question_id)["lines"]]


def ids_by_subject(customer):
    return {question["subject"]: question["id"] for question in customer.call("questions/mine")}


def use_desk():
    cy, ann, sam = signed_in("cy"), signed_in("ann"), signed_in("sam")
    ids = ids_by_subject(cy)
    sent = ["Can you help?", "Yes.\n\u00a0\n\u00a0\n\nAnn"]
    assert texts(cy, ids["To flag"]) == sent

    def ticket(subject):
        return sam.call("tickets/open", id=ids[subject])

    ann.call("replies/submit", seen=ticket(UNSEEN)["bookmark"], text="Of course.")
    assert texts(cy, ids[UNSEEN]) == ["Can you help?", "Of course.\n\nAnn"]

    sam.call("reviews/send_back", seen=ticket("To return")["held"]["reading"], comment="Say more.")
    assert ticket("To return")["summary"]["stage"] == "returned"

    change = {"was": UNSEEN, "now": "Soon."}
    ann.call("replies/reword", seen=ticket("To reword")["bookmark"], number=0, change=change)
    sam.call("reviews/pass", seen=ticket("To reword")["held"]["reading"], comment="")
    assert texts(cy, ids["To reword"]) == ["Can you help?", "Soon.\n\nAnn"]

    seen = ticket("To flag")["bookmark"]
    sam.call("checks/flag", seen=seen, number=0, comment="Untrue.", is_correction_owed=True)
    assert ticket("To flag")["summary"]["stage"] == "correction_owed"
    assert texts(cy, ids["To flag"]) == sent

    topic = sam.call("topics/list")[-1]
    assert topic["details"]["name"] == UNSEEN
    sam.call("topics/set_retired", id=topic["id"], is_retired=True)
    change = {"was": topic["details"], "now": {"name": "Gifts", "hint": ""}}
    assert sam.call("topics/update", id=topic["id"], change=change)["name"] == "Gifts"

    assert signed_in("bo").call("signatures/save", change={"was": UNSEEN, "now": UNSEEN}) == ""
    assert UNSEEN in [person["name"] for person in signed_in("admin").call("people/list")]


def pass_the_unseen_draft():
    cy, sam = signed_in("cy"), signed_in("sam")
    question_id = ids_by_subject(cy)["To return"]
    reading = sam.call("tickets/open", id=question_id)["held"]["reading"]
    sam.call("reviews/pass", seen=reading, comment="")
    assert texts(cy, question_id) == ["Can you help?", f"{UNSEEN}\n\nAnn"]
    assert cy.call("questions/thread", id=question_id)["summary"]["status"] == "answered"


# Each scene starts on a fresh copy of the data, in a folder of its own.
def main():
    for scene in [use_desk, pass_the_unseen_draft]:
        os.mkdir(scene.__name__)
        os.chdir(scene.__name__)
        with tarfile.open(ARCHIVE) as archive:
            archive.extractall()

        os.chmod("data", 0o700)
        with running_server():
            scene()

        os.chdir("..")


if __name__ == "__main__":
    main()
