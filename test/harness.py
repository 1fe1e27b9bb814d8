"""What the scripts share, such as a client, and a broker that runs for the length of a `with`."""
import contextlib
import os
import resource
import socket
import subprocess
import time

PORT = int(os.environ["PORT"])
TOKEN = os.urandom(16).hex()
ASKS_PER_COOK = 20
MOST_COOKS = 5000


class Client:
    def __init__(self, greeting, expected="OK ", receive_buffer=None):
        self.socket = socket.socket()
        self.socket.settimeout(60)
        if receive_buffer:
            self.socket.setsockopt(socket.SOL_SOCKET, socket.SO_RCVBUF, receive_buffer)
        self.socket.connect(("127.0.0.1", PORT))
        self.input = self.socket.makefile("r", encoding="utf-8")
        self.greeting = self.call(greeting)
        assert self.greeting.startswith(expected), self.greeting

    def send(self, line):
        self.socket.sendall(f"{line}\n".encode())

    def receive(self):
        return self.input.readline().rstrip("\n")

    def call(self, line):
        self.send(line)
        return self.receive()

    def call_all(self, lines):
        """Sends all of the lines before it reads their replies."""
        self.socket.sendall("".join(f"{line}\n" for line in lines).encode())
        return [self.receive() for _ in lines]

    def call_all_ok(self, lines):
        """Like `call_all`, but each has to be accepted. Returns the words of each reply."""
        replies = self.call_all(lines)
        assert all(reply.startswith("OK ") for reply in replies), replies
        return [reply.split() for reply in replies]

    def listing(self, line):
        return [self.receive() for _ in range(int(self.call(line).removeprefix("OK ")))]

    def close(self):
        self.input.close()
        self.socket.close()


def cooks_until_full(receive_buffer=None):
    """Yields newly connected cooks, until one is turned away."""
    for _ in range(MOST_COOKS):
        cook = Client("COOK", ("OK cook", "BYE full"), receive_buffer)
        if cook.greeting == "BYE full":
            return
        yield cook
    raise AssertionError("it never filled up")


def longest_question(cook, number):
    """500 bytes that no other ask shares, with a term in nearly every byte."""
    return f"{cook} x {number} ".ljust(500, "+")


def report(stage, started=[time.monotonic()]):
    """Prints how long a stage took, which is the time since the last report."""
    print(f"{time.monotonic() - started[0]:6.2f}s  {stage}", flush=True)
    started[0] = time.monotonic()


@contextlib.contextmanager
def running_broker(is_killed=False, **settings):
    _, most_files = resource.getrlimit(resource.RLIMIT_NOFILE)
    resource.setrlimit(resource.RLIMIT_NOFILE, (most_files, most_files))
    server = subprocess.Popen(
        [os.environ["PROGRAM"], "--listen", f"127.0.0.1:{PORT}"],
        env={**os.environ, "EXPERTS": f"eve:{TOKEN}", **settings},
        stdout=subprocess.PIPE,
    )
    try:
        assert server.stdout.readline().startswith(b"listening on ")
        yield
        if not is_killed:
            server.terminate()
            assert server.wait(10) == 0
    finally:
        server.kill()
        server.wait()
