#!/usr/bin/env python3
"""Nearly uses up the built broker's memory, and sees that an expert's listings still give their
rows. A scene has no such limit.
"""
import socket
import time

from harness import PORT, TOKEN, Client, running_broker

GRAVY = "freeze gravy".ljust(500, "!")


def connect_strangers():
    """Cooks with hardly any room to receive, until one is turned away."""
    strangers = []
    while True:
        stranger = socket.socket()
        stranger.setsockopt(socket.SOL_SOCKET, socket.SO_RCVBUF, 4096)
        stranger.connect(("127.0.0.1", PORT))
        stranger.sendall(b"COOK\n")
        if stranger.recv(100) == b"BYE full\n":
            return strangers
        strangers.append(stranger)


def flood(strangers, lines):
    """Each sends as much of `lines` as will go without a wait, and reads nothing."""
    for stranger in strangers:
        stranger.setblocking(False)
        stranger.send(lines.encode())


def for_seconds(seconds):
    deadline = time.monotonic() + seconds
    while time.monotonic() < deadline:
        yield
        time.sleep(0.05)


def watch(expert, limit):
    assert expert.call(f"WATCH {limit}") == "OK watching"
    return [expert.receive() for _ in range(int(expert.receive().removeprefix("BOARD ")))]


def strangers_read_nothing():
    expert, cooks = Client(f"EXPERT {TOKEN}"), [Client("COOK") for _ in range(100)]
    for index, cook in enumerate(cooks):
        for n in range(18):
            assert cook.call(f"ASK roast {index + 1} turkeys for {n + 1}").startswith("OK opened ")

    strangers = connect_strangers()
    assert len(strangers) > 300, "it was full too soon"
    strangers[0].sendall(f"ASK {GRAVY}\n".encode())
    assert strangers[0].recv(10) == b"OK opened "
    flood(strangers, "ASK freeze gravy\n" * 24_000)
    for _ in for_seconds(4):
        assert len(expert.listing("TOP")) == 10
        assert len(expert.listing("TOP 1000")) == 1000

    assert len(watch(Client(f"EXPERT {TOKEN}"), 1000)) == 1000
    assert expert.call("ANSWER q1 Yes.") == "OK 1"
    assert cooks[0].receive() == "ANSWER q1 v1 Yes."


for scene in [strangers_read_nothing]:
    with running_broker(is_killed=True, STET_MEMORY="64M"):
        scene()
