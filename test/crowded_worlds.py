#!/usr/bin/env python3
"""Checks that the built program, $PROGRAM, stays quick when a world is crowded or wrecked.

Each command needs about a second. One that compared every pair of things would need minutes.
"""
import collections
import filecmp
import os
import pathlib
import resource
import shutil
import struct
import subprocess
import zlib

CPU_SECONDS = 20


def run(arguments):
    return subprocess.check_output(
        [os.environ["PROGRAM"], *arguments.split()],
        text=True,
        preexec_fn=lambda: resource.setrlimit(resource.RLIMIT_CPU, (CPU_SECONDS, CPU_SECONDS)),
    )


def checksum(data):
    return struct.pack(">I", zlib.crc32(data))


def write_world(folder, chunks):
    """Each chunk is its x, its z, its number of changes, and its encoded objects."""
    regions = collections.defaultdict(lambda: bytearray(17 * 512))
    for x, z, changes, objects in chunks:
        record = struct.pack(">iiBIIQ", x, z, 0, 0, changes, len(objects)) + b"".join(objects)
        record += checksum(record)
        file = regions[x // 32, z // 32]
        struct.pack_into(">II", file, 8 + 8 * (z % 32 * 32 + x % 32), len(file) // 512, len(record))
        file += record + bytes(-len(record) % 512)
    os.mkdir(folder)
    for (x, z), file in regions.items():
        file[:8] = b"WTR1" + checksum(file[8:8200])
        pathlib.Path(folder, f"r.{x}.{z}.region").write_bytes(file)


def portal(identity, partner, x):
    return struct.pack(">QBBQii", identity, 2, 1, partner, x, 0)


def check_portals(name, near, far, broken):
    write_world(name, [(0, 0, 1, near), (9, 0, 0, far)])
    for command in [f"map {name}", f"map {name} --svg", f"trim {name} --out {name}.small"]:
        assert "Keeping 2 of 2 chunks" in run(command)
    assert filecmp.cmp(f"{name}/r.0.0.region", f"{name}.small/r.0.0.region", shallow=False)
    assert f"other links: {broken}\n" in run(f"restore {name} {name} --area 0,0 9,0 --out {name}.new")


def check_shared_identity(name, objects_in, kept):
    """Each of 100,000 chunks has the objects that are given for its number. The first is a home."""
    write_world(name, [(i % 400, i // 400, int(i == 0), objects_in(i)) for i in range(100_000)])
    for command in [f"map {name}", f"map {name} --svg", f"trim {name} --out {name}.small"]:
        assert f"Keeping {kept:,} of 100,000 chunks" in run(f"{command} --margin 0")
    shutil.rmtree(name)
    shutil.rmtree(f"{name}.small")


def check_margin(name, homes, land, margin):
    """All of the land is just out of the homes' reach."""
    write_world(name, [(x, z, 1, []) for x, z in homes] + [(x, z, 0, []) for x, z in land])
    assert f"Keeping {len(homes):,} of" in run(f"map {name} --margin {margin}")
    shutil.rmtree(name)


def check_pets():
    run("generate --out pets --radius 0 --players 200000 --days 0")
    assert "other links: none" in run("restore pets pets --area 0,0 0,0")


def check_greedy_table():
    """Each of a table's entries names all 256 MiB of its file, which is sparse."""
    os.mkdir("greedy")
    table = struct.pack(">II", 17, 2**28) * 1024
    for x in range(8):
        with open(f"greedy/r.{x}.0.region", "wb") as file:
            file.write(b"WTR1" + checksum(table) + table)
            file.truncate(17 * 512 + 2**28)
    assert "Lost chunks: 8,191\n" in run("repair greedy hut --out greedy.new --accept-loss")
    shutil.rmtree("greedy")


def check_emptied_files():
    os.mkdir("emptied")
    for x in range(40_000):
        pathlib.Path("emptied", f"r.{x}.0.region").touch()
    assert "in doubt: 40,959,999\n" in run("repair emptied hut --out emptied.new --accept-loss")
    shutil.rmtree("emptied")


check_pets()
ids = range(1, 600_000, 2)
check_portals("paired", [portal(i, i + 1, 9) for i in ids], [portal(i + 1, i, 0) for i in ids], "none")
check_portals("stray", [portal(i, 0, 9) for i in ids], [portal(i + 1, 0, 0) for i in ids], "600,000")
check_portals("cloned", [portal(i, 0, 9) for i in ids], [portal(0, i, 0) for i in ids], "299,999")
check_shared_identity("both", lambda i: [portal(7, 7, -1)] * 10, 100_000)
check_shared_identity("either", lambda i: [portal(7, 8, -1) if i % 2 else portal(9, 7, -1)], 100_000)
check_shared_identity("neither", lambda i: [portal(7, 8, -1)], 1)
town = [(x, z) for x in range(350) for z in range(700)]
check_margin("town", town, [(x + 1050, z) for x, z in town], 700)
length = 200_000
check_margin("road", [(0, i) for i in range(length)], [(length + 1, i) for i in range(length)], length)
slope = [(i, length - i) for i in range(length)]
check_margin("slope", slope, [(x + length + 1, z + length) for x, z in slope], length)
write_world("hut", [(0, 0, 1, [])])
check_greedy_table()
check_emptied_files()
