#!/usr/bin/env python3
"""Runs the built broker with standing questions on a real disk, at the largest sizes it allows.

STANDING sets how many are kept, and how many wordings one of them is taught.
"""
import os
import tempfile

from harness import TOKEN, Client, longest_question, report, running_broker

STANDING = int(os.environ.get("STANDING", "1000"))
COOKS = 200
HURRIED_COOKS = 600
STANDING_ASKS = 100
ANSWER, CORRECTION = "a" * 2000, "c" * 2000


def rewording(number):
    """The longest wording with q1's numbers, and a word that no other has."""
    word = "".join(chr(ord("a") + int(digit)) for digit in str(number))
    return f"0 x 1 zz{word} ".ljust(500, "+")


def fill():
    expert, cook = Client(f"EXPERT {TOKEN}"), Client("COOK")
    for n in range(1, STANDING + 1):
        assert cook.call(f"ASK {longest_question(0, n)}").startswith(f"OK opened t{n} q{n} ")
        assert expert.call(f"ANSWER q{n} {ANSWER}") == "OK 1"
        assert cook.receive() == f"ANSWER q{n} v1 {ANSWER}"
        assert expert.call(f"KEEP q{n}") == "OK kept"
    report(f"{STANDING} of the longest questions and answers are kept")

    for n in range(STANDING):
        question = cook.call(f"ASK {rewording(n)}").split()[3]
        assert expert.call(f"TEACH {question} q1") == "OK 1"
        assert cook.receive().startswith("MERGED ") and cook.receive() == f"ANSWER q1 v1 {ANSWER}"
    report(f"one is taught {STANDING} of the longest wordings")

    assert expert.call(f"CORRECT q1 {CORRECTION}") == "OK 1"


def crowd():
    expert, cooks = Client(f"EXPERT {TOKEN}"), [Client("COOK") for _ in range(COOKS)]
    report("it starts again after a kill")

    newest = range(STANDING, 0, -1)[:1000]
    assert expert.listing("KEPT 1000") == [
        f"q{n} 0 v{2 if n == 1 else 1} {longest_question(0, n)}" for n in newest
    ]
    assert expert.listing("SHOW q1")[2:] == [f"taught {rewording(n)}" for n in range(STANDING)]
    assert cooks[0].call("ASK thaw ham") == f"OK opened t1 q{STANDING + 1} 1 thaw ham"

    for index, cook in enumerate(cooks):
        for n in range(STANDING_ASKS):
            reply = cook.call(f"ASK {rewording((index + n) % STANDING)}").split()
            assert reply[:2] + reply[3:5] == ["OK", "answered", "q1", str(index + 1)]
            assert cook.receive() == f"ANSWER q1 v2 {CORRECTION}"
        assert cook.call(f"ASK {rewording(0)}") == "ERR too-many"
    report(f"{COOKS} cooks each have all their standing answers")

    assert expert.call("DROP q1") == "OK dropped"
    assert expert.call("CORRECT q1 No.") == f"OK {COOKS}"
    for cook in cooks:
        assert [cook.call("QUIT"), cook.receive()] == ["CORRECTION q1 v3 No.", "OK bye"]
    report("it's dropped, and each is still corrected once")


def lost_folder(folder):
    expert, cook = Client(f"EXPERT {TOKEN}"), Client("COOK")
    assert expert.call("SHOW q1") == "ERR no-such-question"

    os.rename(folder, f"{folder}.away")
    assert [expert.call("DROP q2"), expert.call("CORRECT q2 No.")] == ["ERR not-saved"] * 2
    assert cook.call(f"ASK {longest_question(0, 2)}").startswith("OK answered t1 q2 ")
    assert cook.receive() == f"ANSWER q2 v1 {ANSWER}"

    os.rename(f"{folder}.away", folder)
    assert expert.call("CORRECT q2 No.") == "OK 1"
    assert cook.receive() == "CORRECTION q2 v2 No."
    report("the folder goes missing, and comes back")


def hurry():
    """Each question is answered with KEEP, and its cooks leave as soon as they're told."""
    expert = Client(f"EXPERT {TOKEN}")
    for n in range(1, STANDING + 1):
        cooks = [Client("COOK") for _ in range(HURRIED_COOKS if n == 1 else 1)]
        for cook in cooks:
            assert cook.call(f"ASK {longest_question(0, n)}").split()[3] == f"q{n}"
        expert.send(f"KEEP q{n} {ANSWER}")
        for cook in cooks:
            assert cook.receive() == f"ANSWER q{n} v1 {ANSWER}"
            cook.close()
        assert expert.receive() == f"OK kept {len(cooks)}"
    report(f"{STANDING} of the longest are answered and kept at once, and their cooks leave")


def latecomers():
    for n in range(1, STANDING + 1):
        cook = Client("COOK")
        assert cook.call(f"ASK {longest_question(0, n)}").startswith(f"OK answered t{n} q{n} 1 ")
        assert cook.receive() == f"ANSWER q{n} v1 {ANSWER}"
        cook.close()
    report("each answers a later cook after a kill")


with tempfile.TemporaryDirectory() as parent:
    data = os.path.join(parent, "data")
    with running_broker(is_killed=True, DATA=data):
        fill()
    with running_broker(is_killed=True, DATA=data):
        crowd()
    with running_broker(DATA=data):
        lost_folder(data)

with tempfile.TemporaryDirectory() as data:
    with running_broker(is_killed=True, DATA=data):
        hurry()
    with running_broker(DATA=data):
        latecomers()
