#!/usr/bin/env python3
"""Checks the built broker's peaks and families against Python's own exact fractions, on random trains."""
import random
from fractions import Fraction

from harness import Client, watcher
from model import Model
from trains import chain, serving

PLACES = 20  # in a drawn peak's frequency


def check_edges_of_the_tolerance():
    rng = random.Random(1)
    stages = [(rng.randint(11, 60), rng.randint(11, 90)) for _ in range(6)]
    with serving("peaks at the edges of the tolerance", chain(stages), 8, 0.75) as orders:
        stand, engineer = Client(), watcher(*orders)
        for _ in range(1000):
            rpm = f"{rng.uniform(1, 9000):.3f}"
            rates = {part: order * Fraction(rpm) / 60 for part, order in orders.items()}
            edge = rng.choice(list(rates.values())) * rng.randint(1, 9) * Fraction(rng.choice([9925, 10075]), 10000)
            hz = f"{int(edge * 10**25) + rng.randint(-1, 1)}e-25"
            expected = {part: k for part, rate in rates.items() for k in range(1, 9)
                        if abs(Fraction(hz) - k * rate) <= k * rate * Fraction(75, 10000)}

            assert stand.ask(f"peaks {rpm} {hz}")["unexplained"] == ([] if expected else [float(hz)])
            if expected:
                peak = engineer.receive()
                assert {one["part"]: (one["multiple"], one["predicted_hz"]) for one in peak["matches"]} == {
                    part: (k, float(k * rates[part])) for part, k in expected.items()}
                assert peak["ambiguous"] == (len(expected) > 1)


def draw_peak(rng, model, gear, rpm):
    """Returns a frequency and an amplitude. It's on one of the gear's multiples or sidebands or midway to the
    next, and maybe at an edge or just past it."""
    reach, spacing = 2 * model.sidebands + 2, model.line_spacing
    hz = model.rate(gear, rpm) * rng.choice([1, 1, 1, 2, 3, 4])
    hz += model.turning_rate(gear, rpm) * Fraction(rng.choice([0, rng.randint(-reach, reach)]), 2)
    if spacing and rng.random() < 0.7:  # The analyser has rounded it, or it's half a line off.
        hz = rng.choice([round(hz / spacing) * spacing, hz - spacing / 2, hz + spacing / 2])
    else:
        hz *= 1 + rng.randint(-1, 1) * model.tolerance
    hz = Fraction(max(int(hz * 10**PLACES) + rng.choice([-1, 0, 0, 1]), 0), 10**PLACES)
    return hz, rng.choice([None, 0, -1]) if rng.random() < 0.04 else rng.randint(1, 64) / 8


def draw_reading(rng, model):
    """Returns a speed, and 16 peaks around one gear's frequencies."""
    rpm = rng.choice([-1, 1]) * 60 * 69 * 69 * rng.randint(1, 9)  # Every rate is a short decimal.
    if model.line_spacing:  # It's slow enough for half a line to matter.
        rpm /= Fraction(rng.choice([100, 1000, 10_000]))
    gear = rng.choice(model.gears)["name"]
    return rpm, [draw_peak(rng, model, gear, rpm) for _ in range(16)]


def publish_and_compare(stand, engineer, model, number, rpm, drawn):
    """The engineer watches every part."""
    words = [f"{hz * 10**PLACES}e-{PLACES}" + ("" if amplitude is None else f":{amplitude}") for hz, amplitude in drawn]
    receipt = stand.ask(f"peaks {float(rpm)} {' '.join(words)}")

    peaks = [model.peak(rpm, hz, amplitude) for hz, amplitude in drawn]
    assert receipt["unexplained"] == [float(peak.hz) for peak in peaks if not peak.causes]
    for peak in peaks:
        if peak.causes:
            assert engineer.receive()["matches"] == [{"part": part} | one for part, one in peak.causes.items()]
    for family in model.families(rpm, peaks):
        assert engineer.receive() == family | {"type": "family", "reading": number, "rpm": float(rpm)}


def check_sidebands(seed, line_spacing=None):
    rng = random.Random(seed)
    train = chain([(rng.choice([1, 2, 4, 7, 23]), rng.choice([3, 6, 40, 69])) for _ in range(2)])
    count, percent = rng.choice([1, 3, 8]), rng.choice(["0", "0.1", "0.5", "4", "30"])
    with serving(f"{count} sidebands within {percent}%, with lines {line_spacing or 0} Hz apart", train, 3,
                 float(percent), sidebands=count, line_spacing_hz=line_spacing and float(line_spacing)) as orders:
        stand, engineer = Client(), watcher(*orders)
        listed = {part["name"]: orders[part["name"]] for part in stand.ask("parts")["parts"]}
        model = Model(train[0], listed, highest_multiple=3, sidebands=count, tolerance=Fraction(percent) / 100,
                      line_spacing=Fraction(line_spacing or 0))
        for number in range(1, 21):
            publish_and_compare(stand, engineer, model, number, *draw_reading(rng, model))

        assert engineer.ask("parts")["type"] == "parts"  # Nothing else was sent.


check_edges_of_the_tolerance()
for seed in range(12):
    check_sidebands(seed)
for seed in range(0, 12, 2):
    check_sidebands(seed, ["0.5", "0.732421875", "4"][seed % 3])
