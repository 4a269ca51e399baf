#!/usr/bin/env python3
"""Trims, restores and repairs a world of a few hundred MiB with the built program, $PROGRAM.

The results are checked by a separate reader of FORMAT.md, which shares no code with the tool.
"""
import collections
import os
import pathlib
import re
import struct
import subprocess
import zlib

Chunk = collections.namedtuple("Chunk", "visit_seconds changes objects terrain record")
Object = collections.namedtuple("Object", "id target_id target")


def run(arguments):
    return subprocess.check_output([os.environ["PROGRAM"], *arguments.split()], text=True)


def read_chunk(record):
    assert zlib.crc32(record[:-4]) == int.from_bytes(record[-4:], "big")
    x, z, _, visit_seconds, changes, count = struct.unpack_from(">iiBIIQ", record)
    offset, objects = 25, []
    for _ in range(count):
        identity, _, has_link = struct.unpack_from(">QBB", record, offset)
        link = struct.unpack_from(">Qii", record, offset + 10) if has_link else (None,)
        objects.append(Object(identity, link[0], link[1:]))
        offset += 26 if has_link else 10
    return (x, z), Chunk(visit_seconds, changes, objects, record[offset:-4], record)


def read_world(folder):
    world = {}
    for path in pathlib.Path(folder).iterdir():
        file = memoryview(path.read_bytes())
        next_sector = 17
        for slot, (sector, size) in enumerate(struct.iter_unpack(">II", file[8:8200])):
            if size:
                assert sector == next_sector, "the file isn't compact"
                next_sector += (size + 511) // 512
                (x, z), chunk = read_chunk(file[sector * 512:][:size])
                assert (path.name, slot) == (f"r.{x // 32}.{z // 32}.region", z % 32 * 32 + x % 32)
                world[x, z] = chunk
        assert len(file) == next_sector * 512
    return world


def objects_in(world):
    return [(position, item) for position, chunk in world.items() for item in chunk.objects]


def check_trim(world, out, min_visit, options="", rectangle=frozenset()):
    report = run(f"trim world --out {out} --margin 3 --min-visit {min_visit}s {options}")
    kept = {position for position, chunk in world.items() if chunk.visit_seconds >= min_visit} - rectangle
    for (x, z), chunk in world.items():
        if chunk.changes:
            kept |= {(x + i, z + j) for i in range(-3, 4) for j in range(-3, 4)} & world.keys()
    objects = objects_in(world)
    links = [{position, item.target} for position, item in objects if item.target]
    links += [{a, b} for a, item in objects for b, other in objects if item.target_id == other.id]
    while cut := [ends for ends in links if ends & kept and ends - kept]:
        kept.update(*cut)
    assert read_world(out) == {position: world[position] for position in kept}
    return report, kept


def check_drop(world):
    """Every visit counts, so only the rectangle loses anything. It has homes and links too."""
    west = {(x, z) for x, z in world if x <= 0}
    report, kept = check_trim(world, "east", 0, "--drop 0,-300 -300,300", west)
    assert west & kept and f"Dropping {len(west - kept):,} chunks in -300,-300 to 0,300.\n" in report


def check_restore(world, backup):
    report = run("restore world backup --area -300,-300 0,300 --out restored")
    restored = read_world("restored")
    pasted = world | {(x, z): chunk for (x, z), chunk in backup.items() if x <= 0}
    assert restored.keys() == pasted.keys()

    counts = collections.Counter(item.id for _, item in objects_in(pasted))
    assert sorted(item.id for _, item in objects_in(restored)) == sorted(counts)
    duplicated = {identity for identity, count in counts.items() if count > 1}
    assert duplicated and duplicated == set(map(int, re.findall(r"#(\d+) \S+ \S+ is already", report)))

    for (x, z), chunk in pasted.items():
        if x <= 0 and any(item.id in duplicated for item in chunk.objects):
            assert restored[x, z].terrain == chunk.terrain
        else:
            assert bytes(restored[x, z].record) == bytes(chunk.record)

    places = {item.id: position for position, item in objects_in(restored)}
    linking = [item for _, item in objects_in(restored) if item.target]
    broken = {item.id for item in linking if places.get(item.target_id) != item.target}
    assert broken and broken == set(map(int, re.findall(r"#(\d+) \S+ \S+ links to", report)))


def check_repair(world, backup):
    """Flips a bit in every third record. Some files also lose their ends, or their tables' checksums."""
    os.mkdir("damaged")
    sound, bad_tables = dict(world), set()
    for index, path in enumerate(sorted(pathlib.Path("world").iterdir())):
        x, z = map(int, path.name.split(".")[1:3])
        file = bytearray(path.read_bytes())
        end = (len(file) + 17 * 512) // 2 if index % 3 == 0 else len(file)
        for slot, (sector, size) in enumerate(struct.iter_unpack(">II", file[8:8200])):
            if size and slot % 3 == 0:
                file[sector * 512 + slot % size] ^= 1 << slot % 8
            if size and (slot % 3 == 0 or sector * 512 + size > end):
                del sound[x * 32 + slot % 32, z * 32 + slot // 32]
        if index % 2 == 0:
            file[4] ^= 1
            bad_tables.add((x, z))
        pathlib.Path("damaged", path.name).write_bytes(file[:end])

    report = run("repair damaged backup --out repaired --accept-loss")
    repaired = read_world("repaired")
    taken = {(x, z) for x, z in backup.keys() - sound if (x, z) in world or (x // 32, z // 32) in bad_tables}
    assert taken and repaired.keys() == sound.keys() | taken
    assert all(bytes(repaired[position].record) == bytes(sound[position].record) for position in sound)
    assert all(repaired[position].terrain == backup[position].terrain for position in taken)
    assert len({item.id for _, item in objects_in(repaired)}) == len(objects_in(repaired))

    lost = sum((x // 32, z // 32) not in bad_tables for x, z in world.keys() - repaired)
    in_doubt = 1024 * len(bad_tables) - sum((x // 32, z // 32) in bad_tables for x, z in repaired)
    assert f"Lost chunks: {lost:,}\n" in report and f"Slots still in doubt: {in_doubt:,}\n" in report
    assert f"Sound: {len(repaired):,} chunks." in run("check repaired")


run("generate --out world --radius 250 --players 6 --days 90")
run("generate --out earlier --radius 250 --players 6 --days 10")
run("trim earlier --out backup")
present = read_world("world")
assert len(present) > 100_000
check_trim(present, "small", 600)
check_drop(present)
check_restore(present, read_world("backup"))
check_repair(present, read_world("backup"))
