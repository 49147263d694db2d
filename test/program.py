"""Runs the built program, $PROGRAM, for the Python scripts here and in slow/."""
import os
import re
import subprocess


def run(*arguments, seconds=120):
    """Returns the finished process. It has to end within this much processor time, so a busy
    machine doesn't matter, and exit with 0 if it found a sum or with 1 if it didn't."""
    print(*(argument[:60] for argument in arguments), flush=True)

    # The shell sets the limit, since Python's own way isn't safe in a script that has threads.
    command = ["sh", "-c", f'ulimit -t {seconds} && exec "$@"', "sh", os.environ["PROGRAM"]]
    result = subprocess.run([*command, *arguments], capture_output=True, text=True, timeout=600)
    assert result.returncode >= 0, f"it was killed, with a limit of {seconds} s"

    has_sum = re.search(r"^1\. |^  Total: (at least )?[1-9]", result.stdout, re.M)
    assert result.returncode == (0 if has_sum else 1), result.stderr
    return result


def sums_page(command_line, seconds):
    """Returns the page, without its working."""
    return run(*command_line.split(), "--no-working", seconds=seconds).stdout


def limits_reached(page):
    return re.findall(r"\(--max-(\w+)\)", page)
