#!/usr/bin/env python3
"""Compares the counts for two large bars with a subset-sum table. It takes over three minutes of
processor time, so the gate doesn't run it. Run it as `PROGRAM=./unitsum slow/bars.py`."""
import os
import re
import sys
from collections import Counter
from concurrent.futures import ThreadPoolExecutor
from pathlib import Path

sys.dont_write_bytecode = True
sys.path.append(str(Path(__file__).resolve().parent.parent / "test"))
import program


def table(parts):
    """Counts the sets of a bar's pieces by their squares and their number."""
    ways = Counter({(0, 0): 1})
    for piece in (n for n in range(1, parts + 1) if parts % n == 0):
        ways += Counter({(squares + piece, terms + 1): n for (squares, terms), n in ways.items()})
    return ways


def audit(squares, parts, ways, *options):
    arguments = f"{squares}/{parts} --all 1000 --parts {parts} --show 0".split()
    page = program.run(*arguments, *options, seconds=600).stdout
    counts = {terms: n for (total, terms), n in ways.items() if total == squares}
    rows = re.findall(r"^  (\d+) terms?: (\d+)$", page.replace(",", ""), re.M)
    assert "Total" in page and "stopped" not in page, arguments
    assert {int(terms): int(n) for terms, n in rows} == counts, arguments


circle = table(360)
with ThreadPoolExecutor(os.cpu_count()) as pool:
    runs = [pool.submit(audit, 1440, 1440, table(1440), "--budget", "1000000000000")]
    runs += [pool.submit(audit, squares, 360, circle) for squares in range(1, 4 * 360)]
    for run in runs:
        run.result()
