#!/usr/bin/env python3
# Runs the built worker against what a simulation can't show: an agency that answers 413 and hangs up
# without reading a huge body, and a real file that's still being written after it's been put away.
import json
import os
import pathlib
import subprocess
import sys
import time

sys.dont_write_bytecode = True
sys.path.insert(0, str(pathlib.Path(__file__).resolve().parent.parent / "demo"))
from agency import Agency, Handler


class Limited(Handler):
    def do_POST(self):
        if int(self.headers["Content-Length"]) > 100_000:
            self.send_error(413)
        else:
            super().do_POST()


def line(id, document=""):
    filing = {"id": id, "deadline": "2090-04-15T00:00:00Z", "features": [], "document": document}
    return json.dumps(filing) + "\n"


def wait_until(condition):
    deadline = time.monotonic() + 120
    while not condition():
        assert time.monotonic() < deadline and worker.poll() is None
        time.sleep(0.2)


def has_said(text):
    return text in pathlib.Path("log").read_text()


agency = Agency(int(os.environ["PORT"]), fault=[], delay=0)
agency.server.RequestHandlerClass = Limited
os.mkdir("work", mode=0o700)
os.mkdir("work/inbox")
with open("work/inbox/peak", "w") as file, open("log", "w") as log:
    file.writelines([line("BIG", "x" * 20_000_000)] + [line(f"r{i}") for i in range(5000)])
    file.flush()
    worker = subprocess.Popen(
        [os.environ["PROGRAM"], "run", "work", "--batch-size", "10000"],
        env={**os.environ, "AGENCY_URL": os.environ["URL"], "AGENCY_TOKEN": "placeholder"},
        stdout=log)
    try:
        wait_until(lambda: len(agency.filed) == 5000)
        assert has_said("ATTENTION BIG is undeliverable: the agency answered 413")
        assert not has_said("can't send returns")

        file.write(line("late"))
        file.flush()
        wait_until(lambda: has_said("ATTENTION done/peak changed after it was read"))
    finally:
        worker.kill()

assert list(agency.filed) == [f"r{i}" for i in range(5000)]
