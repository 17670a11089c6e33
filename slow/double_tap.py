#!/usr/bin/env python3
"""Double-taps Done 30 times on a large pylon, with the processor slowed 20 times.

Run it from the project's top. It takes a few minutes.
"""
import json
import subprocess
import sys
import time

sys.dont_write_bytecode = True
sys.path.insert(0, "test/support")
from chromium import open_page

subprocess.run(["stet", "build"], check=True)
pylon = subprocess.check_output(["stet", "run", "slow/large_pylon.stet"], text=True)


def steps_recorded(page, gap):
    before, point = page.entries(), page.find("Done")
    page.press("finger", point, time.time())
    time.sleep(gap)
    page.press("finger", point, time.time())
    time.sleep(1)
    page.rest()
    return page.entries() - before


with open_page("site/tmp/site") as page:
    # The page saves nothing, and so has no key for the pylon, until there's a change.
    page.click("Done")
    page.run(f"localStorage.setItem({page.pylon_key()!r}, {json.dumps(pylon)})")
    page.load()
    assert page.entries() == 1687

    page.call("Emulation.setCPUThrottlingRate", rate=20)
    counts = [steps_recorded(page, 0.15) for _ in range(30)]
    assert counts == [1] * 30, counts

    page.call("Emulation.setCPUThrottlingRate", rate=1)
    assert steps_recorded(page, 1) == 2
