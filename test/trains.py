"""Makes gear trains for the scripts, and serves them."""
import contextlib
import json
import time
from fractions import Fraction

from harness import Broker


def name(kind, n):
    return f"{kind}{n}".ljust(64, "_")


def chain(stages):
    """Returns the gears, the meshes and each part's order, for (driver, driven) tooth counts."""
    gears, meshes, orders = [], [], {name("shaft", 0): Fraction(1)}
    for n, (driver, driven) in enumerate(stages):
        gears.append({"name": name("driver", n), "shaft": name("shaft", n), "teeth": driver})
        gears.append({"name": name("driven", n), "shaft": name("shaft", n + 1), "teeth": driven})
        meshes.append([name("driver", n), name("driven", n)])
        mesh_order = orders[name("shaft", n)] * driver
        orders[name("driver", n)] = orders[name("driven", n)] = mesh_order
        orders[name("shaft", n + 1)] = mesh_order / driven
    return gears, meshes, orders


def idlers(counts):
    """The same for a row of gears with these tooth counts, each on a shaft of its own."""
    gears, orders = [], {}
    for n, teeth in enumerate(counts):
        gears.append({"name": name("idler", n), "shaft": name("shaft", n), "teeth": teeth})
        orders[name("idler", n)] = Fraction(counts[0])
        orders[name("shaft", n)] = Fraction(counts[0], teeth)
    return gears, [[a["name"], b["name"]] for a, b in zip(gears, gears[1:])], orders


@contextlib.contextmanager
def serving(title, train, highest_multiple, tolerance_percent, max_files=None, sidebands=None,
            line_spacing_hz=None, **environment):
    """Serves the train, and yields each part's order."""
    gears, meshes, orders = train
    with open("train.json", "w") as file:
        json.dump({"input_shaft": name("shaft", 0), "gears": gears, "meshes": meshes,
                   "highest_multiple": highest_multiple, "tolerance_percent": tolerance_percent}
                  | ({} if sidebands is None else {"sidebands": sidebands})
                  | ({} if line_spacing_hz is None else {"line_spacing_hz": line_spacing_hz}), file)

    with Broker("train.json", max_files, **environment) as broker:
        start = time.monotonic()
        yield orders
        print(f"{title}: {time.monotonic() - start:.1f} s")
        broker.stop(seconds=30)
