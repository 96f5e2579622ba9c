#!/usr/bin/env python3
"""Checks on the built broker that an engineer who keeps up gets every reading that had a receipt."""
import contextlib
import json
import os
import pathlib
import socket
import subprocess
import time
from concurrent.futures import ThreadPoolExecutor

PORT = int(os.environ["PORT"])
TWO_STAGE = pathlib.Path(__file__).resolve().parent.parent / "examples" / "two-stage.json"
LARGE = b"peaks 1800" + b" 690" * 256 + b"\n"


class Broker(contextlib.AbstractContextManager):
    def __init__(self):
        command = [os.environ["PROGRAM"], "--listen", f"127.0.0.1:{PORT}", "--train", TWO_STAGE]
        self.process = subprocess.Popen(command, stdout=subprocess.PIPE)
        self.threads = ThreadPoolExecutor(64)
        assert self.process.stdout.readline().startswith(b"listening")

    def __exit__(self, *_):
        self.process.kill()
        self.process.wait()

    def stop(self):
        self.process.terminate()
        assert self.process.wait(5) == 0


def connect():
    return socket.create_connection(("127.0.0.1", PORT), timeout=60)


def watcher(part):
    connection = connect()
    connection.sendall(f"watch {part}\n".encode())
    assert json.loads(connection.recv(1000))["type"] == "watching"
    return connection


def read_to_end(connection):
    """It looks at nothing until the connection is closed, so that it's never the slow side."""
    pieces = []
    while piece := connection.recv(256 << 10):
        pieces.append(piece)
    return pieces


def messages(pieces):
    return map(json.loads, b"".join(pieces).splitlines())


def outline(pieces):
    return [(message["type"], message.get("reading")) for message in messages(pieces)]


def publish_until_refused(pause):
    """Returns the number of the last reading that had a receipt."""
    stand, last = connect(), 0
    replies = stand.makefile("rb")
    with contextlib.suppress(ConnectionError):
        while True:
            stand.sendall(b"peaks 1800 10\n")
            line = replies.readline()
            if not line or json.loads(line).get("code") == "shutting_down":
                assert replies.read() == b""
                break
            last += 1
            assert json.loads(line)["reading"] == last
            if pause:
                time.sleep(pause)
    return last


def check_shutdown(pause, stalled_count):
    with Broker() as broker:
        heard = broker.threads.submit(read_to_end, watcher("layshaft"))
        stalled = [watcher("layshaft") for _ in range(stalled_count)]
        published = broker.threads.submit(publish_until_refused, pause)
        time.sleep(0.5)
        broker.stop()
        last, got = published.result(), outline(heard.result())
        assert last > 0 and got == [("peak", n) for n in range(1, last + 1)], (last, len(got))
        for connection in stalled:
            connection.close()


def replay(broker, reading, count, waits):
    """Returns how many seconds the receipts took."""
    stand, start = connect(), time.monotonic()
    replies = stand.makefile("rb")
    if not waits:
        broker.threads.submit(stand.sendall, reading * count)
    for _ in range(count):
        if waits:
            stand.sendall(reading)
        assert json.loads(replies.readline())["type"] == "published"
    return time.monotonic() - start


def expect_large_readings(heard, count):
    """The engineers all watch the wheel, so they get the same bytes."""
    first = b"".join(heard[0].result())
    got = outline([first])
    assert got == [("peak", n) for n in range(1, count + 1) for _ in range(256)], (count * 256, len(got))
    assert all(b"".join(other.result()) == first for other in heard[1:])


def check_burst(engineer_count, count, waits):
    with Broker() as broker:
        heard = [broker.threads.submit(read_to_end, watcher("wheel")) for _ in range(engineer_count)]
        seconds = replay(broker, LARGE, count, waits)
        broker.stop()
        expect_large_readings(heard, count)
        return seconds


def check_burst_past_stalled_engineers(usual_seconds):
    with Broker() as broker:
        heard = [broker.threads.submit(read_to_end, watcher("wheel"))]
        stalled = [watcher("wheel") for _ in range(20)]
        assert replay(broker, LARGE, 1000, waits=False) < 2 * usual_seconds + 1

        lines, reading, sent = stalled[0].makefile("rb"), 1, 0
        while reading <= 1000:
            message = json.loads(lines.readline())
            if message["type"] == "missed":
                assert message["first_reading"] == reading <= message["last_reading"] < 1000
                reading, sent = message["last_reading"] + 1, 0
            else:
                assert message["reading"] == reading
                reading, sent = (reading, sent + 1) if sent < 255 else (reading + 1, 0)

        for connection in stalled:
            connection.close()
        broker.stop()
        expect_large_readings(heard, 1000)


def trickle(connection):
    with contextlib.suppress(ConnectionError):
        while connection.recv(64 << 10):
            time.sleep(0.05)


def check_burst_past_slow_engineers(usual_seconds):
    # At their pace, the run would take over half a minute.
    with Broker() as broker:
        heard = broker.threads.submit(read_to_end, watcher("wheel"))
        for _ in range(5):
            broker.threads.submit(trickle, watcher("wheel"))
        assert replay(broker, LARGE, 1000, waits=False) < 2 * usual_seconds + 1
        broker.stop()
        expect_large_readings([heard], 1000)


def check_backlogs_do_not_stop_the_stand(usual_seconds):
    # Sending all of these backlogs takes seven times as long as a usual run.
    with Broker() as broker:
        behind = [watcher("wheel") for _ in range(20)]
        replay(broker, LARGE, 1000, waits=False)
        for connection in behind:
            broker.threads.submit(read_to_end, connection)
        time.sleep(0.1)
        assert replay(broker, b"peaks 1800 690\n", 3, waits=True) < usual_seconds + 1


check_shutdown(pause=0.01, stalled_count=0)
check_shutdown(pause=0, stalled_count=0)
check_shutdown(pause=0, stalled_count=1)
alone = check_burst(1, 1000, waits=False)
check_burst(10, 600, waits=False)
check_burst(10, 600, waits=True)
check_burst_past_stalled_engineers(alone)
check_burst_past_slow_engineers(alone)
check_backlogs_do_not_stop_the_stand(alone)
