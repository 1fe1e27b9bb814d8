#!/usr/bin/env python3
"""Gives the built broker a very large desk, and tries each of an expert's views on all of it."""
from harness import ASKS_PER_COOK, TOKEN, Client, running_broker

QUESTIONS = 700_000
COOKS = 500


def ask_and_merge(expert, cook, first):
    """Merging into an answered question makes room for more asks, so few sockets are needed."""
    places = cook.call_all_ok([f"ASK dish {first + n}" for n in range(ASKS_PER_COOK)])
    expert.call_all_ok([f"MERGE {place[3]} q1" for place in places])
    for _ in places:
        assert cook.receive().startswith("MERGED ") and cook.receive() == "ANSWER q1 v1 Yes."
    return [place[2] for place in places]


with running_broker():
    expert, cooks = Client(f"EXPERT {TOKEN}"), [Client("COOK") for _ in range(COOKS)]
    assert cooks[0].call("ASK freeze gravy") == "OK opened t1 q1 1 freeze gravy"
    assert expert.call("ANSWER q1 Yes.") == "OK 1"
    assert cooks[0].receive() == "ANSWER q1 v1 Yes."

    tickets = {cook: [] for cook in cooks}
    for batch, first in enumerate(range(0, QUESTIONS, ASKS_PER_COOK)):
        cook = cooks[batch % COOKS]
        tickets[cook] += ask_and_merge(expert, cook, first)

    detail = expert.listing("SHOW q1")
    assert detail[2:] == sorted(f"asked 1 dish {n}" for n in range(QUESTIONS))[:100]

    # Each rejection opens a question.
    opened = {
        cook: cook.call_all_ok([f"REJECT {ticket}" for ticket in tickets[cook]]) for cook in cooks
    }
    board = expert.listing("TOP 1000")
    oldest = [f"1 t{n + 2} open dish {n}" for n in range(1000)]
    assert [row.split(" ", 1)[1] for row in board] == oldest

    watcher = Client(f"EXPERT {TOKEN}")
    assert watcher.call("WATCH 1000") == "OK watching"
    assert [watcher.receive() for _ in range(1001)] == ["BOARD 1000"] + board
    watcher.close()

    for cook, places in opened.items():
        for first in range(0, len(places), 500):
            batch = [place[3] for place in places[first : first + 500]]
            expert.call_all_ok([f"ANSWER {question} No." for question in batch])
            assert all(cook.receive() == f"ANSWER {question} v1 No." for question in batch)

    newest = [place[3] for place in opened[cooks[-1]][::-1][:1000]]
    assert [row.split()[0] for row in expert.listing("ANSWERED 1000")] == newest
