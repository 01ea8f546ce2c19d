"""What the Python scripts share. Each starts in an empty folder, with the built program in $PROGRAM."""
import os
import subprocess


def condense(out, sailings="sailings.csv", landings="landings.csv", more=()):
    """Expects the run to succeed, and returns its report."""
    return subprocess.check_output(
        [os.environ["PROGRAM"], "condense", sailings, "--landings", landings, "--out", out,
         "--operator", "Laguna Shuttle", "--url", "https://laguna.example", *more], text=True)
