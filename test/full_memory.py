#!/usr/bin/env python3
"""Nearly uses up the built broker's memory, and sees that an expert's listings still give their
rows. A scene has no such limit.
"""
import itertools
import time

from harness import ASKS_PER_COOK, TOKEN, Client, cooks_until_full, running_broker

GRAVY = "freeze gravy".ljust(500, "!")
ROWS = 1000
WATCHERS = 10


def connect_strangers():
    """Cooks with hardly any room to receive, until one is turned away."""
    return list(cooks_until_full(receive_buffer=4096))


def flood(strangers, lines):
    """Each sends as much of `lines` as will go without a wait, and reads nothing."""
    for stranger in strangers:
        stranger.socket.setblocking(False)
        stranger.socket.send(lines.encode())


def for_seconds(seconds):
    deadline = time.monotonic() + seconds
    while time.monotonic() < deadline:
        yield
        time.sleep(0.05)


def watch(expert, limit):
    assert expert.call(f"WATCH {limit}") == "OK watching"
    return [expert.receive() for _ in range(int(expert.receive().removeprefix("BOARD ")))]


def strangers_read_nothing():
    expert, cooks = Client(f"EXPERT {TOKEN}"), [Client("COOK") for _ in range(100)]
    for index, cook in enumerate(cooks):
        for n in range(18):
            assert cook.call(f"ASK roast {index + 1} turkeys for {n + 1}").startswith("OK opened ")

    strangers = connect_strangers()
    assert len(strangers) > 300, "it was full too soon"
    assert strangers[0].call(f"ASK {GRAVY}").startswith("OK opened ")
    flood(strangers, "ASK freeze gravy\n" * 24_000)
    for _ in for_seconds(4):
        assert len(expert.listing("TOP")) == 10
        assert len(expert.listing("TOP 1000")) == 1000

    assert len(watch(Client(f"EXPERT {TOKEN}"), 1000)) == 1000
    assert expert.call("ANSWER q1 Yes.") == "OK 1"
    assert cooks[0].receive() == "ANSWER q1 v1 Yes."


def ask_all(cook, texts):
    """The questions that were opened, which are fewer once memory is full."""
    replies = cook.call_all([f"ASK {text}" for text in texts])
    assert all(reply.startswith("OK opened ") or reply == "ERR full" for reply in replies), replies
    return [reply.split()[3] for reply in replies if reply != "ERR full"]


def batches(text):
    for first in itertools.count(0, ASKS_PER_COOK):
        yield [text(first + n) for n in range(ASKS_PER_COOK)]


def tell(expert, cook, commands, notices_each=1):
    expert.call_all_ok(commands)
    for _ in range(len(commands) * notices_each):
        assert cook.receive()


def set_up_listings(expert):
    """Gives each listing all of its rows, at their longest. Returns the cooks who have to stay."""
    cooks = [Client("COOK") for _ in range(ROWS // ASKS_PER_COOK)]
    texts = batches(lambda n: f"dish {n}".ljust(500, "!"))
    for cook in cooks:
        tell(expert, cook, [f"KEEP {id} {'a' * 2000}" for id in ask_all(cook, next(texts))])
    for cook in cooks:
        ask_all(cook, next(texts))

    lessons = batches(lambda n: f"dish 0 {'x' * (n % 100 + 1)} {'y' * (n // 100)}".ljust(500, "!"))
    teacher = Client("COOK")
    for _ in cooks:
        tell(expert, teacher, [f"TEACH {id} q1" for id in ask_all(teacher, next(lessons))], 2)
    return cooks + [teacher]


def fill_by(expert, command, notices_each):
    """Short questions are asked and dealt with until memory is full. Returns their cooks."""
    cooks = [Client("COOK") for _ in range(30)]
    for cook, texts in zip(itertools.cycle(cooks), batches(lambda n: f"roast {n} turkeys")):
        opened = ask_all(cook, texts)
        if not opened:
            return cooks
        tell(expert, cook, [command.format(id) for id in opened], notices_each)


def standing_questions(expert):
    return fill_by(expert, "KEEP {} Yes.", 1)


def wordings_of_one_question(expert):
    return fill_by(expert, "MERGE {} q1", 2)


def open_questions(expert):
    """A rejection opens a question, even for a cook who is waiting on twenty."""
    cooks, texts = [], batches(lambda n: f"boil {n} eggs")
    for cook in cooks_until_full():
        cooks.append(cook)
        tickets = []
        for _ in range(25):
            replies = cook.call_all([f"ASK {text}" for text in next(texts)])
            places = [reply.split() for reply in replies if reply != "ERR full"]
            tell(expert, cook, [f"MERGE {place[3]} q2" for place in places], 2)
            tickets += [place[2] for place in places]
        cook.call_all([f"REJECT {ticket}" for ticket in tickets])
    return cooks


def unread(lines):
    def fill(expert):
        cooks = [Client("COOK") for _ in range(250)]
        for cook, texts in zip(cooks, batches(lambda n: f"{n} ".ljust(500, "+"))):
            ask_all(cook, texts[1:])
        strangers = cooks + connect_strangers()
        flood(strangers, lines * (400_000 // len(lines)))
        return strangers

    return fill


def check_listings(fill):
    expert = Client(f"EXPERT {TOKEN}")
    watchers = [Client(f"EXPERT {TOKEN}") for _ in range(WATCHERS)]
    clients = set_up_listings(expert) + fill(expert)
    assert all(len(watch(watcher, ROWS)) == ROWS for watcher in watchers)
    for _ in for_seconds(2):
        for command in ["TOP", "ANSWERED", "KEPT"]:
            assert len(expert.listing(f"{command} 1")) == 1
            assert len(expert.listing(f"{command} {ROWS}")) == ROWS
        assert len(expert.listing("SHOW q1")) == 2 + 100 + ROWS

    assert clients[0].call("QUIT") == "OK bye"


with running_broker(is_killed=True, STET_MEMORY="64M"):
    strangers_read_nothing()

FILLS = {
    "standing questions": standing_questions,
    "wordings of one question": wordings_of_one_question,
    "open questions": open_questions,
    "unread replies": unread("ASK dish 1\n"),
    "unread replies to long lines": unread(f"ASK {GRAVY}\n"),
    "unread replies to lines that are too long": unread("ASK dish 1000\n" * 50 + "x" * 9000 + "\n"),
}
for name, fill in FILLS.items():
    print(name, flush=True)
    with running_broker(is_killed=True, STET_MEMORY="64M"):
        check_listings(fill)
