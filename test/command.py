# What the Python scripts share. It has no #! line, so it isn't run as a test itself.
import json
import os
import subprocess


def report(sale, day):
    """Runs the built program, and returns its rows with one space between their cells."""
    text = subprocess.run(
        [os.environ["PROGRAM"], "--on", day],
        input=json.dumps(sale),
        stdout=subprocess.PIPE,
        text=True,
        check=True,
    ).stdout
    return [" ".join(line.split()) for line in text.splitlines()]
