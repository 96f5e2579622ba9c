#!/usr/bin/env python3
"""Checks on the built broker that an engineer who keeps up gets every reading that had a receipt."""
import contextlib
import json
import time

from harness import Broker, Client, expect_sent_or_missed, watcher

LARGE = b"peaks 1800" + b" 690" * 256 + b"\n"


def types_and_readings(heard):
    return [(message["type"], message.get("reading")) for message in map(json.loads, heard.splitlines())]


def publish_until_refused(pause):
    """Returns the number of the last reading that had a receipt."""
    stand, last = Client(), 0
    with contextlib.suppress(ConnectionError):
        while True:
            stand.socket.sendall(b"peaks 1800 10\n")
            line = stand.lines.readline()
            if not line or json.loads(line).get("code") == "shutting_down":
                assert stand.lines.read() == b""
                break
            last += 1
            assert json.loads(line)["reading"] == last
            if pause:
                time.sleep(pause)
    return last


def check_shutdown(pause, stalled_count):
    with Broker() as broker:
        heard = broker.threads.submit(watcher("layshaft").read_to_end)
        stalled = [watcher("layshaft") for _ in range(stalled_count)]
        published = broker.threads.submit(publish_until_refused, pause)
        time.sleep(0.5)
        broker.stop()
        last, got = published.result(), types_and_readings(heard.result())
        assert last > 0 and got == [("peak", n) for n in range(1, last + 1)], (last, len(got))
        for client in stalled:
            client.close()


def replay(broker, reading, count, waits):
    """Returns how many seconds the receipts took."""
    stand, start = Client(), time.monotonic()
    if not waits:
        broker.threads.submit(stand.socket.sendall, reading * count)
    for _ in range(count):
        if waits:
            stand.socket.sendall(reading)
        assert stand.receive()["type"] == "published"
    return time.monotonic() - start


def expect_large_readings(heard, count):
    """The engineers all watch the wheel, so they get the same bytes."""
    first = heard[0].result()
    got = types_and_readings(first)
    assert got == [("peak", n) for n in range(1, count + 1) for _ in range(256)], (count * 256, len(got))
    assert all(other.result() == first for other in heard[1:])


def check_burst(engineer_count, count, waits):
    with Broker() as broker:
        heard = [broker.threads.submit(watcher("wheel").read_to_end) for _ in range(engineer_count)]
        seconds = replay(broker, LARGE, count, waits)
        broker.stop()
        expect_large_readings(heard, count)
        return seconds


def check_burst_past_stalled_engineers(usual_seconds):
    with Broker() as broker:
        heard = [broker.threads.submit(watcher("wheel").read_to_end)]
        stalled = [watcher("wheel") for _ in range(20)]
        assert replay(broker, LARGE, 1000, waits=False) < 2 * usual_seconds + 1
        expect_sent_or_missed(stalled[0], 1000, [690] * 256)

        for client in stalled:
            client.close()
        broker.stop()
        expect_large_readings(heard, 1000)


def trickle(client):
    with contextlib.suppress(ConnectionError):
        while client.socket.recv(64 << 10):
            time.sleep(0.05)


def check_burst_past_slow_engineers(usual_seconds):
    # At their pace, the run would take over half a minute.
    with Broker() as broker:
        heard = broker.threads.submit(watcher("wheel").read_to_end)
        for _ in range(5):
            broker.threads.submit(trickle, watcher("wheel"))
        assert replay(broker, LARGE, 1000, waits=False) < 2 * usual_seconds + 1
        broker.stop()
        expect_large_readings([heard], 1000)


def check_backlogs_do_not_stop_the_stand(usual_seconds):
    # Sending all of these backlogs takes seven times as long as a usual run.
    with Broker() as broker:
        behind = [watcher("wheel") for _ in range(20)]
        replay(broker, LARGE, 1000, waits=False)
        for client in behind:
            broker.threads.submit(client.read_to_end)
        time.sleep(0.1)
        assert replay(broker, b"peaks 1800 690\n", 3, waits=True) < usual_seconds + 1


check_shutdown(pause=0.01, stalled_count=0)
check_shutdown(pause=0, stalled_count=0)
check_shutdown(pause=0, stalled_count=1)
alone = check_burst(1, 1000, waits=False)
check_burst(10, 600, waits=False)
check_burst(10, 600, waits=True)
check_burst_past_stalled_engineers(alone)
check_burst_past_slow_engineers(alone)
check_backlogs_do_not_stop_the_stand(alone)
