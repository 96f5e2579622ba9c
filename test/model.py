"""A slow, plain model of which parts a peak fits and which families a reading has, in exact fractions."""
from collections import namedtuple
from dataclasses import dataclass
from fractions import Fraction

# `causes` has the explanation of each part that the peak fits.
Peak = namedtuple("Peak", "hz amplitude causes")


@dataclass
class Model:
    gears: list  # as the train's file has them
    orders: dict  # each part's, listed as the broker lists the parts
    highest_multiple: int
    sidebands: int
    tolerance: Fraction  # as a share, and not a percentage
    line_spacing: Fraction

    def rate(self, part, rpm):
        return self.orders[part] * abs(rpm) / 60

    def turning_rate(self, gear, rpm):
        return self.rate(next(one["shaft"] for one in self.gears if one["name"] == gear), rpm)

    def multiples(self):
        return range(1, self.highest_multiple + 1)

    def sidebands_of(self, part, rpm, multiple):
        """Returns each sideband's frequency, by its number. A shaft has none."""
        if not any(gear["name"] == part for gear in self.gears):
            return {}
        center, step = multiple * self.rate(part, rpm), self.turning_rate(part, rpm)
        return {k: center + k * step for k in range(-self.sidebands, self.sidebands + 1) if k}

    def explanation(self, part, rpm, hz):
        """Returns a part's explanation for a peak, by trying every multiple and then every sideband."""
        multiples = [(m * self.rate(part, rpm), m, 0) for m in self.multiples()]
        sidebands = [(at, m, k) for m in self.multiples() for k, at in self.sidebands_of(part, rpm, m).items()]
        for candidates in (multiples, sidebands):
            tried = [(abs(hz - at), at, abs(k), m, k) for at, m, k in candidates if at > 0 and hz > 0]
            fitting = ([one for one in tried if one[0] <= one[1] * self.tolerance]
                       or [one for one in tried if one[0] <= self.line_spacing / 2])
            if fitting:
                _, at, _, m, k = min(fitting)
                return {"multiple": m, "predicted_hz": float(at)} | ({"sideband": k} if k else {})
        return None

    def peak(self, rpm, hz, amplitude):
        return Peak(hz, amplitude, {part: one for part in self.orders if (one := self.explanation(part, rpm, hz))})

    def fits_a_sideband(self, part, rpm, multiple, hz):
        return any(at > 0 and abs(hz - at) <= max(at * self.tolerance, self.line_spacing / 2)
                   for at in self.sidebands_of(part, rpm, multiple).values())

    def family(self, part, rpm, multiple, peaks):
        """Returns what the peaks say of a family, or None if there's none."""
        named = [(peak.causes[part].get("sideband", 0), peak) for peak in peaks
                 if peak.causes.get(part, {}).get("multiple") == multiple]
        numbers = sorted({k for k, _ in named if k})
        if len(numbers) < 2:
            return None
        family = {"part": part, "multiple": multiple, "spacing_hz": float(self.turning_rate(part, rpm)),
                  "sidebands": numbers,
                  "unshared": sorted({k for k, peak in named if k and len(peak.causes) == 1}),
                  "rivals": [other for other in self.orders
                             if other != part and any(k and other in peak.causes for k, peak in named)]}
        plain = [peak.hz for k, peak in named if k == 0]
        if (plain and not any(self.fits_a_sideband(part, rpm, multiple, hz) for hz in plain)
                and all(peak.amplitude is not None and peak.amplitude > 0 for _, peak in named)):
            largest = {k: max(peak.amplitude for other, peak in named if other == k) for k, _ in named}
            family["ratio"] = sum(largest[k] for k in numbers) / largest[0]
        return family

    def families(self, rpm, peaks):
        return [family for part in self.orders for multiple in self.multiples()
                if (family := self.family(part, rpm, multiple, peaks))]
