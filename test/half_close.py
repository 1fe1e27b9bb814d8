#!/usr/bin/env python3
"""A cook who closes only their sending side has left. A scene's clients can't do that."""
import socket

from harness import TOKEN, Client, running_broker

with running_broker():
    expert, ann, bob = Client(f"EXPERT {TOKEN}"), Client("COOK"), Client("COOK")
    assert ann.call("ASK freeze gravy") == "OK opened t1 q1 1 freeze gravy"
    assert bob.call("ASK freezing gravy") == "OK matched t2 q1 2 freeze gravy"

    bob.socket.shutdown(socket.SHUT_WR)
    assert bob.input.read() == ""
    assert expert.listing("TOP") == ["q1 1 t1 open freeze gravy"]
    assert expert.call("ANSWER q1 Yes.") == "OK 1"
