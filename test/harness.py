"""What the scripts share: a client, and a broker that runs for the length of a `with` block."""
import contextlib
import os
import resource
import socket
import subprocess

PORT = int(os.environ["PORT"])
TOKEN = os.urandom(16).hex()
ASKS_PER_COOK = 20


class Client:
    def __init__(self, greeting, expected="OK "):
        self.socket = socket.create_connection(("127.0.0.1", PORT), timeout=60)
        self.input = self.socket.makefile("r", encoding="utf-8")
        self.greeting = self.call(greeting)
        assert self.greeting.startswith(expected), self.greeting

    def send(self, line):
        self.socket.sendall(f"{line}\n".encode())

    def receive(self):
        return self.input.readline().rstrip("\n")

    def call(self, line):
        self.send(line)
        return self.receive()

    def listing(self, line):
        return [self.receive() for _ in range(int(self.call(line).removeprefix("OK ")))]

    def close(self):
        self.input.close()
        self.socket.close()


def longest_question(cook, number):
    """500 bytes that no other ask shares, with a term in nearly every byte."""
    return f"{cook} x {number} ".ljust(500, "+")


@contextlib.contextmanager
def running_broker(is_killed=False, **settings):
    _, most_files = resource.getrlimit(resource.RLIMIT_NOFILE)
    resource.setrlimit(resource.RLIMIT_NOFILE, (most_files, most_files))
    server = subprocess.Popen(
        [os.environ["PROGRAM"], "--listen", f"127.0.0.1:{PORT}"],
        env={**os.environ, "EXPERTS": f"eve:{TOKEN}", **settings},
        stdout=subprocess.PIPE,
    )
    try:
        assert server.stdout.readline().startswith(b"listening on ")
        yield
        if not is_killed:
            server.terminate()
            assert server.wait(10) == 0
    finally:
        server.kill()
        server.wait()
