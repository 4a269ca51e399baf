#!/usr/bin/env python3
"""Checks that the built program, $PROGRAM, stays quick when a world is crowded.

Each command needs about a second. One that compared every pair of things would need minutes.
"""
import os
import resource
import subprocess

CPU_SECONDS = 20


def run(arguments):
    return subprocess.check_output(
        [os.environ["PROGRAM"], *arguments.split()],
        text=True,
        preexec_fn=lambda: resource.setrlimit(resource.RLIMIT_CPU, (CPU_SECONDS, CPU_SECONDS)),
    )


def check_pets():
    run("generate --out pets --radius 0 --players 200000 --days 0")
    assert "other links: none" in run("restore pets pets --area 0,0 0,0")


check_pets()
