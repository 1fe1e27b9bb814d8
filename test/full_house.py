#!/usr/bin/env python3
"""Fills the built broker's memory, and then its connections. New cooks have to be told that it's
full, experts have to get in, and those who are already there have to lose nothing. A scene has no
such limits.
"""
import socket
import time

from harness import (
    ASKS_PER_COOK, PORT, TOKEN, Client, cooks_until_full, longest_question, running_broker,
)

STALLERS = 100
SHIFT = 20


def fill_memory():
    """Connects cooks with the longest questions, until one is turned away."""
    cooks = []
    for index, cook in enumerate(cooks_until_full()):
        cooks.append(cook)
        asks = [f"ASK {longest_question(index, n)}" for n in range(ASKS_PER_COOK)]
        for reply in cook.call_all(asks):
            assert reply.startswith("OK opened ") or reply == "ERR full", reply
    return cooks


def out_of_memory():
    expert, ann, bo = Client(f"EXPERT {TOKEN}"), Client("COOK"), Client("COOK")
    assert ann.call("ASK freeze gravy") == "OK opened t1 q1 1 freeze gravy"
    assert bo.call("ASK freeze gravy") == "OK matched t2 q1 2 freeze gravy"

    latecomer = Client("COOK")
    cooks = fill_memory()
    assert len(cooks) > 100, "it was full too soon"
    replies = [latecomer.call(f"ASK {longest_question(-1, n)}") for n in range(ASKS_PER_COOK)]
    assert replies[-1] == "ERR full", replies[-1]

    board = Client(f"EXPERT {TOKEN}").listing("TOP 1000")
    assert len(board) == 1000 and board[0] == "q1 2 t1 open freeze gravy"
    assert expert.call("MERGE q2 q1") == "OK 1"
    assert expert.call("ANSWER q1 Yes.") == "OK 3"
    assert bo.receive() == "ANSWER q1 v1 Yes."
    assert bo.call("REJECT t2").startswith("OK opened t2 ")
    assert expert.call("CORRECT q1 No.") == "OK 3"
    assert [ann.receive(), ann.receive()] == ["ANSWER q1 v1 Yes.", "CORRECTION q1 v2 No."]
    assert bo.receive() == "CORRECTION q1 v2 No."

    # Nobody was cut off, and there's room again once they've gone.
    for cook in cooks[1:]:
        assert cook.call("QUIT") == "OK bye"
        cook.close()
    assert latecomer.call("ASK thaw ham").startswith("OK opened ")
    Client("COOK")


def out_of_connections():
    expert, cooks = Client(f"EXPERT {TOKEN}"), []
    for cook in cooks_until_full():
        assert cook.call("ASK freeze gravy").startswith("OK ")
        cooks.append(cook)

    assert len(cooks) > 100, "it was full too soon"
    assert Client(f"EXPERT {TOKEN}").listing("TOP") == [f"q1 {len(cooks)} t1 open freeze gravy"]
    assert expert.call("ANSWER q1 Yes.") == f"OK {len(cooks)}"
    assert all(cook.receive() == "ANSWER q1 v1 Yes." for cook in cooks)


def experts_get_in(asks, stall):
    """However strangers have filled it, a shift of experts can sign in within a few seconds."""
    crowd = []
    for cook in cooks_until_full():
        for n in range(asks):
            cook.call(f"ASK {longest_question(len(crowd), n)}")
        crowd.append(cook)

    for _ in range(STALLERS):
        crowd.append(socket.create_connection(("127.0.0.1", PORT)))
        crowd[-1].sendall(stall)

    experts, deadline = [], time.monotonic() + 20
    while len(experts) < SHIFT:
        assert time.monotonic() < deadline, f"only {len(experts)} experts got in"
        expert = Client(f"EXPERT {TOKEN}", ("OK expert eve", "BYE full"))
        if expert.greeting == "BYE full":
            time.sleep(0.2)
        else:
            experts.append(expert)

    assert all(len(expert.listing("TOP 1")) == min(asks, 1) for expert in experts)


for scene in [out_of_memory, out_of_connections]:
    with running_broker(STET_MEMORY="64M"):
        scene()

for asks, stall in [(0, b""), (1, b"EXPERT "), (1, b"COOK\n"), (ASKS_PER_COOK, b"COOK\n")]:
    with running_broker(STET_MEMORY="64M"):
        experts_get_in(asks, stall)
