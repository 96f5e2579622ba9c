#!/usr/bin/env python3
"""Runs the built broker at its largest sizes and with many clients."""
import socket
import threading
import time
from fractions import Fraction

from harness import Client, expect_sent_or_missed, watcher
from model import Model
from trains import chain, idlers, name, serving

SHORT = chain([(23, 69), (18, 77)])  # It has the example's teeth, and the longest names.
LONGEST = chain([(999_983, 1_000_000)] * 128)  # No ratio cancels. It has 385 parts.
MOST_PARTS = idlers([1_000_000 - n for n in range(256)])  # It has 512.
ALIKE = idlers([1000] * 256)  # At 60 rpm every shaft turns at 1 Hz, and every gear meets at 1,000 Hz.

# On ALIKE each peak fits all 512 parts, and each gear has 128 families with 511 rivals.
MOST_FAMILIES = "peaks 60" + "".join(f" {1000 * m - 1}:1 {1000 * m + 1}:1" for m in range(1, 129))

LONGEST_ERRORS = (b"watch " + b"\x01" * 32_700 + b"\n") * 3  # The reply spells each byte in six.


def check_stalled_on_families():
    count = 30_000
    with serving(f"{count} families for an engineer who has stalled", SHORT, 6, 0.5, sidebands=3):
        stand, engineer = Client(), watcher(name("driven", 0))
        for n in range(1, count + 1):
            reply = stand.ask("peaks 1800 660:0.25 670:0.5 680:1 690:2 700:1 710:0.5 720:0.25")
            assert reply == {"type": "published", "reading": n, "unexplained": []}

        missed = expect_sent_or_missed(engineer, count, [660, 670, 680, 690, 700, 710, 720, "family"])
        assert missed > 0 and engineer.ask("parts")["type"] == "parts"


def check_largest(title, train):
    # Each of the 256 peaks fits every part.
    with serving(f"the largest readings on {title}", train, 1_000_000, 99) as orders:
        stand, engineer = Client(), watcher(*list(orders)[:256])  # 512 names don't fit in a line.
        assert engineer.ask("watch " + " ".join(list(orders)[256:]))["parts"] == list(orders)
        assert {part["name"]: Fraction(part["order"]) for part in stand.ask("parts")["parts"]} == orders

        stalled = [watcher(name("shaft", 0)) for _ in range(20)]
        number = "1000000.".ljust(40, "7")
        for reading in range(1, 5):
            receipt = stand.ask(f"peaks {'60.'.ljust(40, '1')}" + f" {number}:{number}" * 256)
            assert receipt == {"type": "published", "reading": reading, "unexplained": []}
            for _ in range(256):
                peak = engineer.receive()
                assert peak["reading"] == reading and len(peak["matches"]) == len(orders)

        for client in stalled:
            client.close()


def publish_in_a_second(stand, reading):
    start = time.monotonic()
    assert stand.ask(reading).get("unexplained") == []
    assert time.monotonic() - start < 1


def check_largest_with_sidebands():
    # This train is as long as LONGEST, but its gears all meet within 0.0002% of one rate.
    level = chain([(999_001 + 7 * n + (-1) ** n, 999_008 + 7 * n) for n in range(128)])

    # The peaks are too low for any gear's multiples. On the level train, they fit a sideband of every gear.
    for title, train, hz, causes in [("the longest train", LONGEST, 9000, 129), ("a level train", level, 9989.5, 385)]:
        with serving(f"the largest reading with 100 sidebands on {title}", train, 1_000_000, 99, sidebands=100):
            stand, engineer = Client(), watcher(name("shaft", 0))
            number = f"{hz:.1f}".ljust(39, "0") + "7"
            publish_in_a_second(stand, f"peaks {'60.'.ljust(39, '0')}7" + f" {number}:{number}" * 256)
            for _ in range(256):
                rivals = engineer.receive()["rivals"]
                assert (len(rivals) + 1, sum("sideband" in one for one in rivals)) == (causes, causes - 129)


def check_largest_with_line_spacing():
    # There's no tolerance. The wide lines reach a multiple or a sideband of many parts, and the narrow ones none.
    number = "997900.".ljust(40, "3")
    rpm = "60.".ljust(39, "0") + "7"
    for spacing in ["999.999999999", "0.000000001"]:
        with serving(f"the largest reading with lines {spacing} Hz apart", LONGEST, 1_000_000, 0, sidebands=100,
                     line_spacing_hz=float(spacing)) as orders:
            # A shaft's multiples are about 1 Hz apart, and only a gear's first is anywhere near.
            model = Model(LONGEST[0], orders, highest_multiple=1, sidebands=100, tolerance=0,
                          line_spacing=Fraction(spacing))
            causes = {gear["name"] for gear in LONGEST[0]
                      if model.explanation(gear["name"], Fraction(rpm), Fraction(number))}
            causes |= {part for part in orders if part.startswith("shaft") and Fraction(spacing) > 1}

            stand, engineer = Client(), watcher(name("shaft", 0))
            start = time.monotonic()
            receipt = stand.ask(f"peaks {rpm}" + f" {number}:{number}" * 256)
            assert time.monotonic() - start < 1
            assert len(receipt["unexplained"]) == (0 if causes else 256)
            for _ in range(256 if causes else 0):
                peak = engineer.receive()
                assert {one["part"] for one in peak["matches"] + peak["rivals"]} == causes


def check_most_families():
    with serving("the most families", ALIKE, 1_000_000, 0, sidebands=100, STET_MEMORY="128M"):
        gears = [gear["name"] for gear in ALIKE[0]]
        stand, engineer = Client(), watcher(gears[-1])
        parts = [part["name"] for part in stand.ask("parts")["parts"]]
        stalled = [watcher(*gears) for _ in range(20)]  # Each is owed over a gigabyte.
        publish_in_a_second(stand, MOST_FAMILIES)
        for client in stalled:  # They stall among the families.
            assert all(client.lines.readline().startswith(b'{"type":"peak"') for _ in range(256))
            assert client.receive()["type"] == "family"

        for reading in range(1, 6):
            assert all(len(engineer.receive()["rivals"]) == 511 for _ in range(256))
            for multiple in range(1, 129):
                assert engineer.receive() == {
                    "type": "family", "reading": reading, "rpm": 60, "part": gears[-1], "multiple": multiple,
                    "spacing_hz": 1, "sidebands": [-1, 1], "unshared": [], "rivals": parts[:-1]}
            publish_in_a_second(stand, MOST_FAMILIES)

        for client in stalled + [engineer]:
            client.close()


def check_most_plain_peaks_in_families():
    # For every gear, each of the 254 peaks at its multiple has to be tried against the sidebands.
    with serving("the most peaks to tell from sidebands", ALIKE, 1_000_000, 0.01, sidebands=100, line_spacing_hz=0.1):
        stand, engineer = Client(), watcher(name("idler", 0))
        number = "1000.".ljust(39, "0") + "7"
        publish_in_a_second(stand, f"peaks {'60.'.ljust(39, '0')}7 999:1 1001:1" + f" {number}:4" * 254)
        assert [engineer.receive() for _ in range(257)][-1]["ratio"] == 0.5


def check_unwatch_while_behind():
    # The feed has room for two of these readings, and the connection for less than one.
    with serving("an unwatch from an engineer who is behind", LONGEST, 1_000_000, 99):
        stand, engineer = Client(), watcher(name("shaft", 0))
        engineer.socket.setsockopt(socket.SOL_SOCKET, socket.SO_RCVBUF, 256 << 10)

        def publish(*numbers):
            for n in numbers:
                assert stand.ask("peaks 60" + " 1e6" * 256)["reading"] == n

        def expect_peaks(reading, count):
            for _ in range(count):
                assert engineer.receive()["reading"] == reading

        publish(1)
        expect_peaks(1, 1)
        publish(2)
        assert stand.ask("peaks 60 1e6")["reading"] == 3
        engineer.socket.sendall(f"unwatch {name('shaft', 0)}\n".encode())
        expect_peaks(1, 255)
        expect_peaks(2, 1)  # The broker has now read the unwatch, and first owes readings 2 and 3.
        publish(4, 5, 6)
        sent = 1
        while (message := engineer.receive())["type"] == "peak":  # what the connection held
            assert message["reading"] == 2
            sent += 1
        assert sent < 256 and message == {"type": "missed", "first_reading": 2, "last_reading": 3}
        assert engineer.receive() == {"type": "watching", "parts": []}


def resend_until_published(stand, reading):
    deadline = time.monotonic() + 30
    while (reply := stand.ask(reading))["type"] == "error":
        assert reply["code"] == "out_of_memory" and time.monotonic() < deadline
        time.sleep(0.1)
    return reply["reading"]


def check_stalled_on_different_readings():
    # These readings together are more than twice the memory.
    with serving("engineers who each stall on another reading", LONGEST, 1_000_000, 99, STET_MEMORY="200M"):
        stand, stalled = Client(), []
        for n in range(1, 41):
            stalled.append(watcher(name("shaft", 0)))
            reply = stand.ask("peaks 60" + " 1e6" * 256)
            assert reply == {"type": "published", "reading": n, "unexplained": []}, (n, reply)

        for client in stalled:
            client.close()


def check_stalled_crowd(title, train, unread, at_least, reading="peaks 60" + " 1e6" * 256,
                        tolerance_percent=99, sidebands=None):
    """Fills the broker with engineers who send `unread` and then read nothing more. Whatever they make
    it hold, the stand's largest readings have to reach an engineer who does read."""
    with serving(f"a crowd that stalls on {title}", train, 1_000_000, tolerance_percent, sidebands=sidebands,
                 STET_MEMORY="128M") as orders:
        stand, prompt, stalled = Client(), watcher(name("shaft", 0)), []
        assert stand.ask("peaks 60")["reading"] == 1
        while len(stalled) < 800:
            client = Client(is_narrow=True)
            if client.ask("watch " + " ".join(list(orders)[:500])).get("code") == "server_full":
                break
            client.socket.setblocking(False)
            client.socket.send(unread)
            stalled.append(client)

        assert len(stalled) >= at_least
        for n in range(2, 6):
            assert stand.ask(reading) == {"type": "published", "reading": n, "unexplained": []}
            assert all(prompt.receive()["reading"] == n for _ in range(256))

        for client in stalled:
            client.close()


def check_feed_larger_than_memory():
    # Either run fills the memory long before it fills the feed.
    with serving("ordinary readings in little memory", SHORT, 6, 0.5, STET_MEMORY="48M"):
        stand, engineer = Client(), watcher(name("driven", 0))
        for n in range(1, 5001):
            assert stand.ask("peaks 1800 30 690 180") == {"type": "published", "reading": n, "unexplained": []}
            assert engineer.receive()["reading"] == n

    # A large report's memory only counts as free about a second after it's dropped.
    with serving("large readings in little memory", LONGEST, 1_000_000, 99, STET_MEMORY="48M"):
        stand = Client()
        for n in range(1, 5):
            assert resend_until_published(stand, "peaks 60" + " 1e6" * 256) == n


def check_full():
    with serving("no room for a connection", SHORT, 6, 0.5, max_files=64):
        stand, engineers = Client(), []
        assert stand.ask("peaks 60")["reading"] == 1
        while (reply := (client := Client()).ask("watch " + name("driven", 0)))["type"] == "watching":
            engineers.append(client)
            assert len(engineers) < 64
        assert reply["code"] == "server_full" and client.lines.readline() == b""
        assert len(engineers) >= 32

        # Nobody was pushed out, even after a silence that's long enough for a listener to evict.
        time.sleep(5.5)
        assert Client().ask("parts")["code"] == "server_full"
        assert stand.ask("peaks 60 23")["reading"] == 2
        assert all(engineer.receive()["reading"] == 2 for engineer in engineers)

        engineers.pop().close()
        deadline = time.monotonic() + 30
        while (reply := Client().ask("parts"))["type"] != "parts":
            assert reply["code"] == "server_full" and time.monotonic() < deadline
            time.sleep(0.1)


def check_full_of_silent_clients():
    with serving("a newcomer takes a silent client's place", SHORT, 6, 0.5, max_files=64):
        silent = [Client() for _ in range(64)]
        time.sleep(5.5)
        assert Client().ask("peaks 60")["reading"] == 1
        for client in silent:
            client.close()


def check_many_clients():
    count = 2000
    with serving(f"{count} readings to 100 engineers", SHORT, 6, 0.5):
        engineers = [watcher(name("driven", 0)) for _ in range(100)]
        stand = Client()
        burst = "".join(f"peaks {60 * n} {23 * n} {n} {n}.4e3\n" for n in range(1, count + 1))
        threading.Thread(target=stand.socket.sendall, args=(burst.encode(),), daemon=True).start()
        for n in range(1, count + 1):
            assert stand.receive()["reading"] == n
            for engineer in engineers:
                peak = engineer.receive()
                assert (peak["reading"], peak["rpm"], peak["hz"]) == (n, 60 * n, 23 * n)


check_stalled_on_families()
check_largest("the longest train", LONGEST)
check_largest("the train with the most parts", MOST_PARTS)
check_largest_with_sidebands()
check_largest_with_line_spacing()
check_most_families()
check_most_plain_peaks_in_families()
check_unwatch_while_behind()
check_stalled_on_different_readings()
check_stalled_crowd("peaks", MOST_PARTS, b"", at_least=30)
check_stalled_crowd("peaks with sidebands", ALIKE, b"", at_least=30, reading=MOST_FAMILIES, tolerance_percent=0,
                    sidebands=100)
check_stalled_crowd("lists of parts", LONGEST, b"parts\n" * 20_000, at_least=30)
check_stalled_crowd("errors, with the most parts", MOST_PARTS, LONGEST_ERRORS, at_least=30)
check_stalled_crowd("errors, with a small train", SHORT, LONGEST_ERRORS, at_least=100)
check_feed_larger_than_memory()
check_full()
check_full_of_silent_clients()
check_many_clients()
