#!/usr/bin/env python3
"""Runs the built broker with a crowd of cooks on real sockets, at the largest sizes it allows.

COOKS sets the size of the crowd. Behavior and races are tested in src/scenes.
"""
import os
import time

from harness import ASKS_PER_COOK, TOKEN, Client, longest_question, report, running_broker

COOKS = int(os.environ.get("COOKS", "900"))
WORDINGS = [
    "How long do I roast a 12 lb turkey?",
    "Roasting time for a twelve-pound turkey",
    "how long to roast 192 oz of turkey",
]


def rush():
    expert = Client(f"EXPERT {TOKEN}")
    cooks = [Client("COOK") for _ in range(COOKS)]
    for index, cook in enumerate(cooks):
        cook.send(f"ASK {WORDINGS[index % len(WORDINGS)]}")
    places = [cook.receive().split() for cook in cooks]
    assert {place[3] for place in places} == {"q1"}
    assert sorted(int(place[4]) for place in places) == list(range(1, COOKS + 1))
    report(f"{COOKS} cooks ask one question")

    for index, cook in enumerate(cooks):
        replies = cook.call_all([f"ASK {longest_question(index, n)}" for n in range(ASKS_PER_COOK)])
        assert all(reply.startswith("OK opened ") for reply in replies[:-1]), replies
        assert replies[-1] == "ERR too-many"
    report("each fills their quota with the longest questions")

    board = expert.listing("TOP 1000")
    assert len(board) == min(1000, 1 + COOKS * (ASKS_PER_COOK - 1))
    assert board[0].startswith(f"q1 {COOKS} t1 open ")
    assert len(expert.listing("SHOW q1")) == 1 + len(WORDINGS)
    report("the largest board")

    # The first cook is waiting for both of these, and is still counted once.
    assert expert.call(f"MERGE q1 {board[1].split()[0]}") == f"OK {COOKS}"
    merged, waiting = expert.listing("TOP 1")[0].split()[:2]
    assert int(waiting) == COOKS
    assert all(cook.receive().startswith(f"MERGED q1 {merged} ") for cook in cooks)
    report("a merge moves them all")

    answer, correction = "a" * 2000, "c" * 2000
    assert expert.call(f"ANSWER {merged} {answer}") == f"OK {COOKS}"
    assert expert.call(f"CORRECT {merged} {correction}") == f"OK {COOKS}"
    for cook in cooks:
        assert cook.receive() == f"ANSWER {merged} v1 {answer}"
        assert cook.receive() == f"CORRECTION {merged} v2 {correction}"
    assert expert.listing("ANSWERED")[0].startswith(f"{merged} {COOKS} v2 ")
    report("the longest answer and correction reach them all")

    for cook, place in zip(cooks, places):
        assert cook.call(f"REJECT {place[2]}").split()[2] == place[2]
    assert expert.listing("TOP 1")[0].split()[1:3] == [str(COOKS), "t1"]
    report("they all reject the merge")

    for cook in cooks:
        cook.close()
    deadline = time.monotonic() + 30
    while expert.listing("TOP 1") or expert.listing("ANSWERED"):
        assert time.monotonic() < deadline, "cooks who have gone are still counted"
        time.sleep(0.1)
    report("they all leave")


def rewordings():
    """The longest wordings of one question, made of the word that takes longest to read."""
    expert = Client(f"EXPERT {TOKEN}")
    cooks = [Client("COOK") for _ in range(COOKS)]
    texts = [("temp" + " to" * 158 + "?" * n).ljust(500, "!") for n in range(ASKS_PER_COOK + 1)]
    for index, cook in enumerate(cooks):
        cook.send("\n".join(f"ASK {text}" for text in texts))
        first = index * ASKS_PER_COOK + 1
        for ticket in range(first, first + ASKS_PER_COOK):
            assert cook.receive().split()[2:5] == [f"t{ticket}", "q1", str(index + 1)]
        assert cook.receive() == "ERR too-many"
    report("each fills their quota with wordings of one question")

    assert sorted(expert.listing("SHOW q1")[1:]) == sorted(f"asked {COOKS} {t}" for t in texts[:-1])
    assert expert.call("ANSWER q1 165F.") == f"OK {COOKS}"
    for cook in cooks:
        assert [cook.call("QUIT"), cook.receive()] == ["ANSWER q1 v1 165F.", "OK bye"]
    report("each is answered once")


for scene in [rush, rewordings]:
    with running_broker():
        scene()
