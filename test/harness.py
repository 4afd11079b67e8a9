"""Starts the built server for a script, and talks to it. The test runner sets PROGRAM and PORT."""
import os
import socket
import subprocess
import time
from contextlib import contextmanager

PORT = int(os.environ["PORT"])


class Client:
    def __init__(self, user):
        self.socket = socket.create_connection(("127.0.0.1", PORT), timeout=120)
        self.lines = self.socket.makefile()
        self.run([f"LOGIN token-of-sixteen-{user}"])

    def hang_up(self):
        self.lines.close()
        self.socket.close()

    def ask(self, request):
        self.socket.sendall(f"{request}\n".encode())
        return self.lines.readline().strip()

    def run(self, requests):
        for request in requests:
            reply = self.ask(request)
            assert reply.startswith("OK"), (request, reply)

    def report(self, request):
        line = self.timed(request)
        assert line.startswith("OK"), (request, line)
        cursor = fields(line)["cursor"]
        rows = []
        while line != "OK left=0":
            line = self.ask(f"FETCH {cursor} 1000")
            while line.startswith("ROW "):
                rows.append(line[4:])
                line = self.lines.readline().strip()
            assert line.startswith("OK"), line
        return rows

    def timed(self, request):
        start = time.monotonic()
        reply = self.ask(request)
        print(f"{time.monotonic() - start:6.2f} s  {request}  ->  {reply}")
        return reply


def fields(line):
    return dict(word.split("=") for word in line.split()[1:])


@contextmanager
def running_server(writers, **settings):
    """Fay is in finance. The server has to exit cleanly at the end."""
    tokens = ",".join(f"{user}:token-of-sixteen-{user}" for user in ["fay", *writers])
    server = subprocess.Popen(
        [os.environ["PROGRAM"], "--listen", f"127.0.0.1:{PORT}", "--finance", "fay"],
        env={**os.environ, "TOKENS": tokens, **settings},
        stdout=subprocess.PIPE,
    )
    try:
        assert server.stdout.readline().startswith(b"listening")
        yield
        server.terminate()
        assert server.wait(20) == 0
    finally:
        server.kill()
