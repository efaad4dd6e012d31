#!/usr/bin/env python3
# Times the built worker when the verdicts on 20,000 returns come together, and start many holds.
import json
import os
import pathlib
import random
import re
import subprocess
import sys
import time

sys.dont_write_bytecode = True
sys.path.insert(0, str(pathlib.Path(__file__).resolve().parent.parent / "demo"))
from agency import Agency

patience = 40  # seconds, which leaves room for a slow and busy machine


class Backlogged(Agency):
    """Rejects the returns whose document is "faulty", and has no verdicts until it's opened."""

    is_open = False

    def take(self, returns):
        with self.lock:
            self.filed.update((filing["id"], filing) for filing in returns)

    def page(self, after):
        with self.lock:
            filings = list(self.filed.values())[after:after + 500] if self.is_open else []
        verdicts = [{"id": one["id"], "accepted": one["document"] != "faulty", "reason": "E9"}
                    for one in filings]
        return {"verdicts": verdicts, "next": after + len(verdicts)}


def line(id, features, is_faulty=False, deadline="2090-04-15T00:00:00Z"):
    document = "faulty" if is_faulty else ""
    return json.dumps({"id": id, "deadline": deadline, "features": features, "document": document}) + "\n"


def play(name, lines):
    """Returns the patterns that are held in the end."""
    agency.filed, agency.is_open = {}, False
    os.mkdir(name, mode=0o700)
    os.mkdir(f"{name}/inbox")
    pathlib.Path(f"{name}/inbox/peak").write_text("".join(lines))
    options = "--batch-size 2000 --batch-every 50ms --poll-every 100ms --until-done"
    with open(f"{name}.log", "w") as log:
        worker = subprocess.Popen(
            [os.environ["PROGRAM"], "run", name, *options.split()], stdout=log,
            env={**os.environ, "AGENCY_URL": os.environ["URL"], "AGENCY_TOKEN": "placeholder"})
    try:
        deadline = time.monotonic() + 120
        while len(agency.filed) < len(lines):
            assert time.monotonic() < deadline and worker.poll() is None
            time.sleep(0.1)

        agency.is_open, began = True, time.monotonic()
        pathlib.Path(f"{name}/inbox/more").write_text(line("late", [], deadline="2020-01-01T00:00:00Z"))
        assert worker.wait(timeout=patience) == 0 and "late" in agency.filed
    finally:
        worker.kill()

    held = re.findall(r"hold \d+ on (.*): active", pathlib.Path(f"{name}.log").read_text())
    print(f"{name}: {len(held)} holds in {time.monotonic() - began:.1f} s")
    return sorted(held)


agency = Backlogged(int(os.environ["PORT"]), fault=[], delay=0)
each_fifth = sorted(f"office:{office}" for office in range(0, 1000, 5))
assert each_fifth == play("lapsed", [
    line(f"r{i}", ["form:1040", f"region:{i % 4}", f"office:{i % 1000}"], i % 5 == 0)
    for i in range(20_000)])

# The time mustn't depend on the fault's shape. Here the offices come in any order, have returns of
# several kinds, and may have a good past, or a fault in just one form, or many more faulty peers.
rng = random.Random(1)
for name, offices, faulty_count, onset, needs in [
    ("good-past", 500, 150, 8000, "form:1040"),
    ("one-form", 300, 60, 0, "form:A"),
    ("crowd", 3000, 400, 0, "form:1040"),
]:
    faulty = rng.sample(range(offices), faulty_count)
    lines = []
    for i in range(20_000):
        is_busy = name == "crowd" and rng.random() < 0.4
        office = rng.choice(faulty) if is_busy else rng.randrange(offices)
        features = ["form:1040", f"region:{office % 4}", f"office:{office}", f"edition:{rng.randrange(3)}"]
        features += [f"form:{letter}" for letter in "ABC" if rng.random() < 0.5]
        lines.append(line(f"r{i}", features, i >= onset and office in faulty and needs in features))

    named = {int(office) for held in play(name, lines) for office in re.findall(r"office:(\d+)", held)}
    assert named <= set(faulty) and len(named) > faulty_count / 2, (len(named), faulty_count)
