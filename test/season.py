#!/usr/bin/env python3
# Takes the built worker through a season of 50,000 returns over real sockets, with a fault at the
# agency, a kill, a repair, the refiling of what was rejected, and a withdrawal.
import json
import os
import pathlib
import subprocess
import sys
import time

sys.dont_write_bytecode = True
sys.path.insert(0, str(pathlib.Path(__file__).resolve().parent.parent / "demo"))
from agency import Agency
from returns import invent

program = os.environ["PROGRAM"]
fault = {"edition:27.2", "region:north"}
agency = Agency(int(os.environ["PORT"]), fault, delay=0.2)
filings = {filing["id"]: filing for filing in invent(50_000)}
faulty = {id for id, filing in filings.items() if fault <= set(filing["features"])}
workers = []


def start_worker():
    settings = {"AGENCY_URL": os.environ["URL"], "AGENCY_TOKEN": "placeholder"}
    options = "--batch-size 400 --batch-every 50ms --poll-every 100ms --trial-every 200ms"
    with open("log", "a") as log:
        workers.append(subprocess.Popen(
            [program, "run", "work", "--until-done", "--warn-before", "240h", *options.split()],
            env={**os.environ, **settings}, stdout=log))
    return workers[-1]


def wait_until(condition):
    deadline = time.monotonic() + 120
    while not condition():
        assert time.monotonic() < deadline and workers[-1].poll() is None
        time.sleep(0.2)


def ids_in(state):
    rows = map(json.loads, subprocess.check_output([program, "list", "work"]).splitlines())
    return {row["id"] for row in rows if row["state"] == state}


os.makedirs("work/inbox", mode=0o700)
os.chmod("work", 0o700)
with open("work/inbox/season.jsonl", "w") as file:
    file.writelines(json.dumps(filing) + "\n" for filing in filings.values())

try:
    worker = start_worker()
    wait_until(lambda: len(agency.filed) > 20_000)
    worker.kill()
    worker.wait()

    # While the fault lasts, every sound return is filed, and most of the faulty ones are spared.
    worker = start_worker()
    wait_until(lambda: filings.keys() - faulty <= agency.filed.copy().keys())
    held = ids_in("held")
    assert held <= faulty and len(held) > 0.8 * len(faulty), (len(held), len(faulty))
    report = subprocess.run([program, "report", "work", "--warn-before", "240h"],
                            capture_output=True, text=True)
    assert report.returncode == 3 and "on edition:27.2 + region:north: active" in report.stdout
    with open("log") as log:
        warned = {line.split()[2] for line in log if " is held by " in line}
    assert held <= warned

    agency.repair()
    assert worker.wait(timeout=120) == 0
finally:
    for worker in workers:
        worker.kill()

assert agency.filed.keys() == filings.keys()
assert all(agency.filed[id]["document"] == filing["document"] for id, filing in filings.items())
assert ids_in("rejected") == {one["id"] for _, one in agency.feed if not one["accepted"]}
assert ids_in("accepted") == {one["id"] for _, one in agency.feed if one["accepted"]}

backlog = [filings[id]["deadline"] for id in list(agency.filed)[-len(held) // 2:]]
assert backlog == sorted(backlog)


def brake(*arguments):
    return subprocess.run([program, *arguments], capture_output=True, text=True)


# Refiling the fault's returns ends the warning, and leaves those that had other reasons.
casualties = {one["id"] for _, one in agency.feed if one.get("reason", "").startswith("E42")}
report = brake("report", "work", "--warn-before", "240h")
assert report.returncode == 3 and f"has {len(casualties)} rejected returns to refile" in report.stdout
for _ in range(2):
    assert brake("refile", "work", "--reason", "E42").stdout == (
        f"submitted {len(casualties)} returns again\n")
try:
    assert start_worker().wait(timeout=120) == 0
finally:
    workers[-1].kill()

assert agency.filed.keys() - filings.keys() == {f"{id}~2" for id in casualties}
assert all(agency.filed[f"{id}~2"]["document"] == filings[id]["document"] for id in casualties)
accepted = [one["id"].removesuffix("~2") for _, one in agency.feed if one["accepted"]]
assert sorted(ids_in("accepted")) == sorted(accepted)
assert brake("report", "work", "--warn-before", "240h").returncode == 0

# A return that's withdrawn stays so, even if refile has already chosen it.
paper, *others = sorted(ids_in("rejected"))
assert brake("refile", "work", "--reason=").returncode == 0
assert brake("withdraw", "work", paper).stdout == f"asked to withdraw {paper}\n"
filed = set(agency.filed)
try:
    assert start_worker().wait(timeout=120) == 0
finally:
    workers[-1].kill()

assert {id.split("~")[0] for id in agency.filed.keys() - filed} == set(others)
assert ids_in("withdrawn") == {paper}
assert brake("withdraw", "work", paper).stdout == f"{paper} is already withdrawn\n"
assert brake("report", "work").stdout.splitlines()[0].endswith(", 1 withdrawn")
