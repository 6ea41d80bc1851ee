"""Runs $PROGRAM for the scripts here, on the files rain, snow and packed in the working folder."""
import os
import subprocess

FIELDS = ["rain", "snow", "total"]


def run(arguments, stdout=subprocess.PIPE, timeout=60):
    command = [os.environ["PROGRAM"], *map(str, arguments)]
    return subprocess.run(
        command, stdout=stdout, stderr=subprocess.PIPE, text=True, timeout=timeout
    )


def pack(bits, limit, out="packed", **run_options):
    """Returns the finished run, which may have been refused."""
    return run(["rain", "snow", "-b", bits, "-e", limit, "-o", out], **run_options)


def amounts(*options, **run_options):
    """Returns what was printed. The run has to succeed."""
    done = run(["amounts", "packed", *options], **run_options)
    assert done.returncode == 0, done.stderr
    return done.stdout
