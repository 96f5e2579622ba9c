#!/usr/bin/env python3
"""Runs the built broker at its largest sizes and with many clients, and checks what arrives against
Python's own exact fractions."""
import contextlib
import json
import random
import socket
import threading
import time
from fractions import Fraction

from harness import Broker, Client, expect_sent_or_missed, watcher


def name(kind, n):
    return f"{kind}{n}".ljust(64, "_")


def chain(stages):
    """Returns the gears, the meshes and each part's order, for (driver, driven) tooth counts."""
    gears, meshes, orders = [], [], {name("shaft", 0): Fraction(1)}
    for n, (driver, driven) in enumerate(stages):
        gears.append({"name": name("driver", n), "shaft": name("shaft", n), "teeth": driver})
        gears.append({"name": name("driven", n), "shaft": name("shaft", n + 1), "teeth": driven})
        meshes.append([name("driver", n), name("driven", n)])
        mesh_order = orders[name("shaft", n)] * driver
        orders[name("driver", n)] = orders[name("driven", n)] = mesh_order
        orders[name("shaft", n + 1)] = mesh_order / driven
    return gears, meshes, orders


def idlers(counts):
    """The same for a row of gears with these tooth counts, each on a shaft of its own."""
    gears, orders = [], {}
    for n, teeth in enumerate(counts):
        gears.append({"name": name("idler", n), "shaft": name("shaft", n), "teeth": teeth})
        orders[name("idler", n)] = Fraction(counts[0])
        orders[name("shaft", n)] = Fraction(counts[0], teeth)
    return gears, [[a["name"], b["name"]] for a, b in zip(gears, gears[1:])], orders


SHORT = chain([(23, 69), (18, 77)])  # It has the example's teeth, and the longest names.
LONGEST = chain([(999_983, 1_000_000)] * 128)  # No ratio cancels. It has 385 parts.
MOST_PARTS = idlers([1_000_000 - n for n in range(256)])  # It has 512.
ALIKE = idlers([1000] * 256)  # At 60 rpm every shaft turns at 1 Hz, and every gear meets at 1,000 Hz.

# On ALIKE each peak fits all 512 parts, and each gear has 128 families with 511 rivals.
MOST_FAMILIES = "peaks 60" + "".join(f" {1000 * m - 1}:1 {1000 * m + 1}:1" for m in range(1, 129))

LONGEST_ERRORS = (b"watch " + b"\x01" * 32_700 + b"\n") * 3  # The reply spells each byte in six.


@contextlib.contextmanager
def serving(title, train, highest_multiple, tolerance_percent, max_files=None, sidebands=None,
            line_spacing_hz=None, **environment):
    """Serves the train, and yields each part's order."""
    gears, meshes, orders = train
    with open("train.json", "w") as file:
        json.dump({"input_shaft": name("shaft", 0), "gears": gears, "meshes": meshes,
                   "highest_multiple": highest_multiple, "tolerance_percent": tolerance_percent}
                  | ({} if sidebands is None else {"sidebands": sidebands})
                  | ({} if line_spacing_hz is None else {"line_spacing_hz": line_spacing_hz}), file)

    with Broker("train.json", max_files, **environment) as broker:
        start = time.monotonic()
        yield orders
        print(f"{title}: {time.monotonic() - start:.1f} s")
        broker.stop(seconds=30)


def check_against_fractions():
    rng = random.Random(1)
    stages = [(rng.randint(11, 60), rng.randint(11, 90)) for _ in range(6)]
    with serving("peaks at the edges of the tolerance", chain(stages), 8, 0.75) as orders:
        stand, engineer = Client(), watcher(*orders)
        for _ in range(1000):
            rpm = f"{rng.uniform(1, 9000):.3f}"
            rates = {part: order * Fraction(rpm) / 60 for part, order in orders.items()}
            edge = rng.choice(list(rates.values())) * rng.randint(1, 9) * Fraction(rng.choice([9925, 10075]), 10000)
            hz = f"{int(edge * 10**25) + rng.randint(-1, 1)}e-25"
            expected = {part: k for part, rate in rates.items() for k in range(1, 9)
                        if abs(Fraction(hz) - k * rate) <= k * rate * Fraction(75, 10000)}

            assert stand.ask(f"peaks {rpm} {hz}")["unexplained"] == ([] if expected else [float(hz)])
            if expected:
                peak = engineer.receive()
                assert {one["part"]: (one["multiple"], one["predicted_hz"]) for one in peak["matches"]} == {
                    part: (k, float(k * rates[part])) for part, k in expected.items()}
                assert peak["ambiguous"] == (len(expected) > 1)


def best_fit(hz, rate, spacing, highest, sidebands, tolerance, line):
    """Returns a part's explanation for a peak, by trying every multiple and then every sideband."""
    for numbers in ([0], [k for k in range(-sidebands, sidebands + 1) if k and spacing]):
        tried = [(abs(hz - at), at, abs(k), m, k) for m in range(1, highest + 1) for k in numbers
                 if (at := m * rate + k * spacing) > 0 and hz > 0]
        fitting = ([one for one in tried if one[0] <= one[1] * tolerance]
                   or [one for one in tried if one[0] <= line / 2])
        if fitting:
            _, at, _, m, k = min(fitting)
            return {"multiple": m, "predicted_hz": float(at)} | ({"sideband": k} if k else {})
    return None


def family_of(part, multiple, peaks, fits_a_sideband):
    """Returns what the peaks, each (hz, amplitude, explanations), say of a family, or None if there's none."""
    named = [(causes[part].get("sideband", 0), amplitude, causes) for _, amplitude, causes in peaks
             if causes.get(part, {}).get("multiple") == multiple]
    numbers = sorted({k for k, _, _ in named if k})
    if len(numbers) < 2:
        return None
    family = {"part": part, "multiple": multiple, "sidebands": numbers,
              "unshared": sorted({k for k, _, causes in named if k and len(causes) == 1}),
              "rivals": {other for k, _, causes in named if k for other in causes} - {part}}
    plain = [hz for hz, _, causes in peaks
             if causes.get(part, {}).get("multiple") == multiple and "sideband" not in causes[part]]
    if (plain and not any(fits_a_sideband(hz, part, multiple) for hz in plain)
            and all(a is not None and a > 0 for _, a, _ in named)):
        largest = {k: max(a for other, a, _ in named if other == k) for k, _, _ in named}
        family["ratio"] = sum(largest[k] for k in numbers) / largest[0]
    return family


def check_sidebands_against_fractions(seed, line_spacing=None):
    rng = random.Random(seed)
    train = chain([(rng.choice([1, 2, 4, 7, 23]), rng.choice([3, 6, 40, 69])) for _ in range(2)])
    count, percent = rng.choice([1, 3, 8]), rng.choice(["0", "0.1", "0.5", "4", "30"])
    line = Fraction(line_spacing or 0)
    with serving(f"{count} sidebands within {percent}%, with lines {float(line)} Hz apart", train, 3, float(percent),
                 sidebands=count, line_spacing_hz=line_spacing and float(line)) as orders:
        stand, engineer, tolerance = Client(), watcher(*orders), Fraction(percent) / 100
        parts = [part["name"] for part in stand.ask("parts")["parts"]]
        for reading in range(1, 21):
            rpm = rng.choice([-1, 1]) * 60 * 69 * 69 * rng.randint(1, 9)  # Every rate is a short decimal.
            if line:  # It's slow enough for half a line to matter.
                rpm /= Fraction(rng.choice([100, 1000, 10_000]))
            rates = {part: orders[part] * abs(rpm) / 60 for part in parts}
            spacings = {gear["name"]: rates[gear["shaft"]] for gear in train[0]}
            gear, words, peaks = rng.choice(list(spacings)), [], []
            for _ in range(16):
                # A peak is on a line or midway to the next, and maybe at an edge or just past it.
                hz = rates[gear] * rng.choice([1, 1, 1, 2, 3, 4])
                hz += spacings[gear] * Fraction(rng.choice([0, rng.randint(-2 * count - 2, 2 * count + 2)]), 2)
                if line and rng.random() < 0.7:  # The analyser has rounded it, or it's half a line off.
                    hz = rng.choice([round(hz / line) * line, hz - line / 2, hz + line / 2])
                else:
                    hz *= 1 + rng.randint(-1, 1) * tolerance
                hz = max(int(hz * 10**20) + rng.choice([-1, 0, 0, 1]), 0)
                amplitude = rng.choice([None, 0, -1]) if rng.random() < 0.04 else rng.randint(1, 64) / 8
                words.append(f"{hz}e-20" + ("" if amplitude is None else f":{amplitude}"))
                peaks.append((Fraction(hz, 10**20), amplitude, {part: one for part in parts if (one := best_fit(
                    Fraction(hz, 10**20), rates[part], spacings.get(part, 0), 3, count, tolerance, line))}))

            assert stand.ask(f"peaks {float(rpm)} {' '.join(words)}")["unexplained"] == [
                float(word.split(":")[0]) for word, (_, _, causes) in zip(words, peaks) if not causes]
            for _, _, causes in peaks:
                if causes:
                    assert engineer.receive()["matches"] == [{"part": part} | one for part, one in causes.items()]

            def fits_a_sideband(hz, part, m):
                sidebands = [m * rates[part] + k * spacings[part] for k in range(-count, count + 1) if k]
                return any(at > 0 and abs(hz - at) <= max(at * tolerance, line / 2) for at in sidebands)

            families = (family_of(part, m, peaks, fits_a_sideband) for part in parts for m in (1, 2, 3))
            for family in filter(None, families):
                assert engineer.receive() == family | {
                    "type": "family", "reading": reading, "rpm": float(rpm),
                    "spacing_hz": float(spacings[family["part"]]),
                    "rivals": [part for part in parts if part in family["rivals"]]}

        assert engineer.ask("parts")["type"] == "parts"  # Nothing else was sent.


def check_stalled_on_families():
    count = 30_000
    with serving(f"{count} families for an engineer who has stalled", SHORT, 6, 0.5, sidebands=3):
        stand, engineer = Client(), watcher(name("driven", 0))
        for n in range(1, count + 1):
            reply = stand.ask("peaks 1800 660:0.25 670:0.5 680:1 690:2 700:1 710:0.5 720:0.25")
            assert reply == {"type": "published", "reading": n, "unexplained": []}

        missed = expect_sent_or_missed(engineer, count, [660, 670, 680, 690, 700, 710, 720, "family"])
        assert missed > 0 and engineer.ask("parts")["type"] == "parts"


def check_largest(title, train):
    # Each of the 256 peaks fits every part.
    with serving(f"the largest readings on {title}", train, 1_000_000, 99) as orders:
        stand, engineer = Client(), watcher(*list(orders)[:256])  # 512 names don't fit in a line.
        assert engineer.ask("watch " + " ".join(list(orders)[256:]))["parts"] == list(orders)
        assert {part["name"]: Fraction(part["order"]) for part in stand.ask("parts")["parts"]} == orders

        stalled = [watcher(name("shaft", 0)) for _ in range(20)]
        number = "1000000.".ljust(40, "7")
        for reading in range(1, 5):
            receipt = stand.ask(f"peaks {'60.'.ljust(40, '1')}" + f" {number}:{number}" * 256)
            assert receipt == {"type": "published", "reading": reading, "unexplained": []}
            for _ in range(256):
                peak = engineer.receive()
                assert peak["reading"] == reading and len(peak["matches"]) == len(orders)

        for client in stalled:
            client.close()


def publish_in_a_second(stand, reading):
    start = time.monotonic()
    assert stand.ask(reading).get("unexplained") == []
    assert time.monotonic() - start < 1


def check_largest_with_sidebands():
    # This train is as long as LONGEST, but its gears all meet within 0.0002% of one rate.
    level = chain([(999_001 + 7 * n + (-1) ** n, 999_008 + 7 * n) for n in range(128)])

    # The peaks are too low for any gear's multiples. On the level train, they fit a sideband of every gear.
    for title, train, hz, causes in [("the longest train", LONGEST, 9000, 129), ("a level train", level, 9989.5, 385)]:
        with serving(f"the largest reading with 100 sidebands on {title}", train, 1_000_000, 99, sidebands=100):
            stand, engineer = Client(), watcher(name("shaft", 0))
            number = f"{hz:.1f}".ljust(39, "0") + "7"
            publish_in_a_second(stand, f"peaks {'60.'.ljust(39, '0')}7" + f" {number}:{number}" * 256)
            for _ in range(256):
                rivals = engineer.receive()["rivals"]
                assert (len(rivals) + 1, sum("sideband" in one for one in rivals)) == (causes, causes - 129)


def check_largest_with_line_spacing():
    # There's no tolerance. The wide lines reach a multiple or a sideband of many parts, and the narrow ones none.
    number = "997900.".ljust(40, "3")
    rpm = "60.".ljust(39, "0") + "7"
    for spacing in ["999.999999999", "0.000000001"]:
        with serving(f"the largest reading with lines {spacing} Hz apart", LONGEST, 1_000_000, 0, sidebands=100,
                     line_spacing_hz=float(spacing)) as orders:
            # A shaft's multiples are about 1 Hz apart, and only a gear's first is anywhere near.
            rates = {part: order * Fraction(rpm) / 60 for part, order in orders.items()}
            causes = {gear["name"] for gear in LONGEST[0] if best_fit(
                Fraction(number), rates[gear["name"]], rates[gear["shaft"]], 1, 100, 0, Fraction(spacing))}
            causes |= {part for part in orders if part.startswith("shaft") and Fraction(spacing) > 1}

            stand, engineer = Client(), watcher(name("shaft", 0))
            start = time.monotonic()
            receipt = stand.ask(f"peaks {rpm}" + f" {number}:{number}" * 256)
            assert time.monotonic() - start < 1
            assert len(receipt["unexplained"]) == (0 if causes else 256)
            for _ in range(256 if causes else 0):
                peak = engineer.receive()
                assert {one["part"] for one in peak["matches"] + peak["rivals"]} == causes


def check_most_families():
    with serving("the most families", ALIKE, 1_000_000, 0, sidebands=100, STET_MEMORY="128M"):
        gears = [gear["name"] for gear in ALIKE[0]]
        stand, engineer = Client(), watcher(gears[-1])
        parts = [part["name"] for part in stand.ask("parts")["parts"]]
        stalled = [watcher(*gears) for _ in range(20)]  # Each is owed over a gigabyte.
        publish_in_a_second(stand, MOST_FAMILIES)
        for client in stalled:  # They stall among the families.
            assert all(client.lines.readline().startswith(b'{"type":"peak"') for _ in range(256))
            assert client.receive()["type"] == "family"

        for reading in range(1, 6):
            assert all(len(engineer.receive()["rivals"]) == 511 for _ in range(256))
            for multiple in range(1, 129):
                assert engineer.receive() == {
                    "type": "family", "reading": reading, "rpm": 60, "part": gears[-1], "multiple": multiple,
                    "spacing_hz": 1, "sidebands": [-1, 1], "unshared": [], "rivals": parts[:-1]}
            publish_in_a_second(stand, MOST_FAMILIES)

        for client in stalled + [engineer]:
            client.close()


def check_most_plain_peaks_in_families():
    # For every gear, each of the 254 peaks at its multiple has to be tried against the sidebands.
    with serving("the most peaks to tell from sidebands", ALIKE, 1_000_000, 0.01, sidebands=100, line_spacing_hz=0.1):
        stand, engineer = Client(), watcher(name("idler", 0))
        number = "1000.".ljust(39, "0") + "7"
        publish_in_a_second(stand, f"peaks {'60.'.ljust(39, '0')}7 999:1 1001:1" + f" {number}:4" * 254)
        assert [engineer.receive() for _ in range(257)][-1]["ratio"] == 0.5


def check_unwatch_while_behind():
    # The feed has room for two of these readings, and the connection for less than one.
    with serving("an unwatch from an engineer who is behind", LONGEST, 1_000_000, 99):
        stand, engineer = Client(), watcher(name("shaft", 0))
        engineer.socket.setsockopt(socket.SOL_SOCKET, socket.SO_RCVBUF, 256 << 10)

        def publish(*numbers):
            for n in numbers:
                assert stand.ask("peaks 60" + " 1e6" * 256)["reading"] == n

        def expect_peaks(reading, count):
            for _ in range(count):
                assert engineer.receive()["reading"] == reading

        publish(1)
        expect_peaks(1, 1)
        publish(2)
        assert stand.ask("peaks 60 1e6")["reading"] == 3
        engineer.socket.sendall(f"unwatch {name('shaft', 0)}\n".encode())
        expect_peaks(1, 255)
        expect_peaks(2, 1)  # The broker has now read the unwatch, and first owes readings 2 and 3.
        publish(4, 5, 6)
        sent = 1
        while (message := engineer.receive())["type"] == "peak":  # what the connection held
            assert message["reading"] == 2
            sent += 1
        assert sent < 256 and message == {"type": "missed", "first_reading": 2, "last_reading": 3}
        assert engineer.receive() == {"type": "watching", "parts": []}


def resend_until_published(stand, reading):
    deadline = time.monotonic() + 30
    while (reply := stand.ask(reading))["type"] == "error":
        assert reply["code"] == "out_of_memory" and time.monotonic() < deadline
        time.sleep(0.1)
    return reply["reading"]


def check_stalled_on_different_readings():
    # These readings together are more than twice the memory.
    with serving("engineers who each stall on another reading", LONGEST, 1_000_000, 99, STET_MEMORY="200M"):
        stand, stalled = Client(), []
        for n in range(1, 41):
            stalled.append(watcher(name("shaft", 0)))
            reply = stand.ask("peaks 60" + " 1e6" * 256)
            assert reply == {"type": "published", "reading": n, "unexplained": []}, (n, reply)

        for client in stalled:
            client.close()


def check_stalled_crowd(title, train, unread, at_least, reading="peaks 60" + " 1e6" * 256,
                        tolerance_percent=99, sidebands=None):
    """Fills the broker with engineers who send `unread` and then read nothing more. Whatever they make
    it hold, the stand's largest readings have to reach an engineer who does read."""
    with serving(f"a crowd that stalls on {title}", train, 1_000_000, tolerance_percent, sidebands=sidebands,
                 STET_MEMORY="128M") as orders:
        stand, prompt, stalled = Client(), watcher(name("shaft", 0)), []
        assert stand.ask("peaks 60")["reading"] == 1
        while len(stalled) < 800:
            client = Client(is_narrow=True)
            if client.ask("watch " + " ".join(list(orders)[:500])).get("code") == "server_full":
                break
            client.socket.setblocking(False)
            client.socket.send(unread)
            stalled.append(client)

        assert len(stalled) >= at_least
        for n in range(2, 6):
            assert stand.ask(reading) == {"type": "published", "reading": n, "unexplained": []}
            assert all(prompt.receive()["reading"] == n for _ in range(256))

        for client in stalled:
            client.close()


def check_feed_larger_than_memory():
    # Either run fills the memory long before it fills the feed.
    with serving("ordinary readings in little memory", SHORT, 6, 0.5, STET_MEMORY="48M"):
        stand, engineer = Client(), watcher(name("driven", 0))
        for n in range(1, 5001):
            assert stand.ask("peaks 1800 30 690 180") == {"type": "published", "reading": n, "unexplained": []}
            assert engineer.receive()["reading"] == n

    # A large report's memory only counts as free about a second after it's dropped.
    with serving("large readings in little memory", LONGEST, 1_000_000, 99, STET_MEMORY="48M"):
        stand = Client()
        for n in range(1, 5):
            assert resend_until_published(stand, "peaks 60" + " 1e6" * 256) == n


def check_full():
    with serving("no room for a connection", SHORT, 6, 0.5, max_files=64):
        stand, engineers = Client(), []
        assert stand.ask("peaks 60")["reading"] == 1
        while (reply := (client := Client()).ask("watch " + name("driven", 0)))["type"] == "watching":
            engineers.append(client)
            assert len(engineers) < 64
        assert reply["code"] == "server_full" and client.lines.readline() == b""
        assert len(engineers) >= 32

        # Nobody was pushed out, even after a silence that's long enough for a listener to evict.
        time.sleep(5.5)
        assert Client().ask("parts")["code"] == "server_full"
        assert stand.ask("peaks 60 23")["reading"] == 2
        assert all(engineer.receive()["reading"] == 2 for engineer in engineers)

        engineers.pop().close()
        deadline = time.monotonic() + 30
        while (reply := Client().ask("parts"))["type"] != "parts":
            assert reply["code"] == "server_full" and time.monotonic() < deadline
            time.sleep(0.1)


def check_full_of_silent_clients():
    with serving("a newcomer takes a silent client's place", SHORT, 6, 0.5, max_files=64):
        silent = [Client() for _ in range(64)]
        time.sleep(5.5)
        assert Client().ask("peaks 60")["reading"] == 1
        for client in silent:
            client.close()


def check_many_clients():
    count = 2000
    with serving(f"{count} readings to 100 engineers", SHORT, 6, 0.5):
        engineers = [watcher(name("driven", 0)) for _ in range(100)]
        stand = Client()
        burst = "".join(f"peaks {60 * n} {23 * n} {n} {n}.4e3\n" for n in range(1, count + 1))
        threading.Thread(target=stand.socket.sendall, args=(burst.encode(),), daemon=True).start()
        for n in range(1, count + 1):
            assert stand.receive()["reading"] == n
            for engineer in engineers:
                peak = engineer.receive()
                assert (peak["reading"], peak["rpm"], peak["hz"]) == (n, 60 * n, 23 * n)


check_against_fractions()
for seed in range(12):
    check_sidebands_against_fractions(seed)
for seed in range(0, 12, 2):
    check_sidebands_against_fractions(seed, ["0.5", "0.732421875", "4"][seed % 3])
check_stalled_on_families()
check_largest("the longest train", LONGEST)
check_largest("the train with the most parts", MOST_PARTS)
check_largest_with_sidebands()
check_largest_with_line_spacing()
check_most_families()
check_most_plain_peaks_in_families()
check_unwatch_while_behind()
check_stalled_on_different_readings()
check_stalled_crowd("peaks", MOST_PARTS, b"", at_least=30)
check_stalled_crowd("peaks with sidebands", ALIKE, b"", at_least=30, reading=MOST_FAMILIES, tolerance_percent=0,
                    sidebands=100)
check_stalled_crowd("lists of parts", LONGEST, b"parts\n" * 20_000, at_least=30)
check_stalled_crowd("errors, with the most parts", MOST_PARTS, LONGEST_ERRORS, at_least=30)
check_stalled_crowd("errors, with a small train", SHORT, LONGEST_ERRORS, at_least=100)
check_feed_larger_than_memory()
check_full()
check_full_of_silent_clients()
check_many_clients()
