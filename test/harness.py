"""What the scripts share: it starts the built broker, and plays the stand and the engineers."""
import contextlib
import json
import os
import pathlib
import resource
import signal
import socket
import subprocess
from concurrent.futures import ThreadPoolExecutor

PORT = int(os.environ["PORT"])
EXAMPLE_FILE = pathlib.Path(__file__).resolve().parent.parent / "examples" / "two-stage.json"


def command(train_file):
    return [os.environ["PROGRAM"], "--listen", f"127.0.0.1:{PORT}", "--train", train_file]


class Broker(contextlib.AbstractContextManager):
    """A running broker. `threads` is for clients that have to run alongside the test."""

    def __init__(self, train_file=EXAMPLE_FILE, max_files=None, **environment):
        limit_files = max_files and (lambda: resource.setrlimit(resource.RLIMIT_NOFILE, (max_files, max_files)))
        self.process = subprocess.Popen(command(train_file), stdout=subprocess.PIPE, env=os.environ | environment,
                                        preexec_fn=limit_files)
        self.threads = ThreadPoolExecutor(64)
        if not self.process.stdout.readline().startswith(b"listening"):
            self.__exit__()
            raise AssertionError("the broker didn't start")

    def __exit__(self, *_):
        self.process.kill()
        self.process.wait()

    def stop(self, by=signal.SIGTERM, seconds=5):
        self.process.send_signal(by)
        assert self.process.wait(seconds) == 0


class Client:
    def __init__(self, is_narrow=False):
        self.socket = socket.socket()
        if is_narrow:  # The system holds little for it, so the broker's sends soon have to wait.
            self.socket.setsockopt(socket.SOL_SOCKET, socket.SO_RCVBUF, 4096)
            self.socket.setsockopt(socket.IPPROTO_TCP, socket.TCP_MAXSEG, 536)
        self.socket.settimeout(60)
        self.socket.connect(("127.0.0.1", PORT))
        self.lines = self.socket.makefile("rb")

    def receive(self):
        return json.loads(self.lines.readline())

    def ask(self, line):
        self.socket.sendall(line.encode() + b"\n")
        return self.receive()

    def read_to_end(self):
        """Returns the bytes. It looks at none until the connection is closed, so it's never the slow side."""
        pieces = []
        while piece := self.lines.read1(256 << 10):
            pieces.append(piece)
        return b"".join(pieces)

    def close(self):
        self.lines.close()
        self.socket.close()


def watcher(*parts):
    client = Client()
    assert client.ask("watch " + " ".join(parts))["type"] == "watching"
    return client


def expect_sent_or_missed(engineer, count, whole):
    """Expects each of `count` readings to be sent whole or be covered by a `missed`, and the last to be sent.
    `whole` has a reading's messages: a peak's frequency, or "family". Returns how many `missed` there were."""
    reading, sent, missed = 1, 0, 0
    while reading <= count:
        message = engineer.receive()
        if message["type"] == "missed":
            assert message["first_reading"] == reading <= message["last_reading"] < count
            reading, sent, missed = message["last_reading"] + 1, 0, missed + 1
        else:
            assert (message["reading"], message.get("hz", message["type"])) == (reading, whole[sent])
            reading, sent = (reading, sent + 1) if sent + 1 < len(whole) else (reading + 1, 0)
    return missed
