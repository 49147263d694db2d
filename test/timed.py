"""Runs the built program, $PROGRAM, under a time limit."""
import os
import re
import resource
import subprocess


def run(arguments, seconds):
    """Returns the page. The limit is on processor time, so a busy machine doesn't matter."""
    print(arguments[:100], flush=True)
    result = subprocess.run(
        [os.environ["PROGRAM"], *arguments.split(), "--no-working"],
        capture_output=True,
        text=True,
        preexec_fn=lambda: resource.setrlimit(resource.RLIMIT_CPU, (seconds, seconds)),
    )
    assert result.returncode >= 0, f"it was killed, with a limit of {seconds} s"
    assert result.returncode == (0 if "\n1. " in result.stdout else 1), result.stderr
    return result.stdout


def limits_reached(page):
    return re.findall(r"\(--max-(\w+)\)", page)
