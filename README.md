# worldtrim
Shrinks a building game's world by dropping barely visited terrain, while keeping homes, their surroundings and anything linked to them. It can also restore a rectangle from a backup, check a world for damage, and repair it from backups. It never changes a world: each command that writes makes a new folder.

Build it with `stet build -o tmp/worldtrim`, and put that file on your PATH.

    worldtrim generate --out world              # a world after 30 days of play
    worldtrim generate --out backup --days 10   # the same world, 20 days earlier
    worldtrim map world                         # what would be kept, and why
    worldtrim map world --area 14,-20 45,-6     # a closer look
    worldtrim map world --svg > map.svg         # every chunk and link, as a picture
    worldtrim trim world --out small            # 36 MiB becomes about 2
    worldtrim trim world --out fresh --drop 15,-3 18,5               # and let a lake regrow
    worldtrim restore world backup --area 25,-20 37,-8               # only reports
    worldtrim restore world backup --area 25,-20 37,-8 --out mended
    worldtrim check world                       # what's damaged
    worldtrim repair world monday sunday        # only reports
    worldtrim repair world monday sunday --out fixed

Positions are a chunk's X,Z, and an area includes both corners. Each command has `--help`. The exit code is 0 for success, 1 for a failure or for damage that `check` finds, and 2 for a wrong command line. [FORMAT.md](FORMAT.md) describes the files.

**`trim` keeps,** and `map` shows:
- each chunk that a player changed, and the square of `--margin` chunks around it (4 by default)
- each chunk that was visited for at least `--min-visit` (`5m` by default), unless it's in the rectangle of `--drop`
- each chunk that a chain of links joins to one of those, in either direction. A link joins its own chunk to the chunk that it names, and to every chunk that holds an object with the identity that it names, so an object that has moved is kept too

**`--drop X,Z X,Z`** has `trim` and `map` drop a rectangle however long it was visited, even with `--min-visit 0s`, so that the game makes it afresh. **It never drops a changed chunk, its margin, or a chunk that's linked to a kept one.** Those stay even in the rectangle, so look at the map first. After the `Keeping` line, `trim` and the text map count the rectangle's chunks that the copy won't have, including those that would have gone anyway:

    Dropping 36 chunks in 15,-3 to 18,5.

**`restore`** takes the chunks that the backup has in the area, and all others from the world. It lists each replaced chunk that has fewer player changes in the backup, if there are any, and goes ahead all the same, so read this before you delete the original:

    Chunks that lose player changes: 1
      5,5 goes from 5,000 to 0

Only the counts are compared, so a different building with as many changes isn't listed. Next come the objects that it left out because they would be duplicated, those that disappear with the replaced chunks, and each portal or other link that's broken afterward.

**`check`** lists the damaged sector tables and the damaged chunks, and counts the sound chunks. Under a damaged table, each slot without a sound chunk is *in doubt*. [NOTES.md](NOTES.md) has the exact rules. `map`, `trim` and `restore` stop at any damage.

**`repair`** keeps every sound chunk, and fills each damaged chunk and each slot in doubt from the first backup that has a sound chunk there, so name the newest first. Backups may be trimmed or damaged themselves. It lists what each one gave, what's lost, the objects that it left out because they would be duplicated, and every broken link. What's lost or still in doubt might be a home, so if there's any, `--out` needs `--accept-loss`.

`--out` also needs that option if a backup has a sound, changed chunk where the repaired world has none, as when a region file was deleted. The report names the first such backup:

    Changed chunks that only a backup has: 1
      14,-2 in monday

A repair doesn't bring these back, since you may have removed them on purpose. **A restore can:** `worldtrim restore world monday --area 14,-2 14,-2 --out mended`. If either folder is damaged, repair it first, and use that copy.

Terrain is held in memory one region at a time. Trimming a 5 GiB world of 2.3 million chunks took about 200 MB, and under 3 seconds with its files in the disk cache. Checking a 7.7 GiB world of 3.5 million chunks took about 300 MB and 1 to 3 seconds. With every chunk damaged, repairing it from five backups took 900 MB and 25 seconds. The slowest damage that we tried stretches every entry to the end of its file, since each one's checksum has to be worked out. That check took 72 seconds. The same goes for entries that seem to start another region's record: a hand-made table with 1,024 different ones, of 256 MiB each, took 22 seconds.

## What's proved
The proofs follow a world from the bytes that are read to the chunks that are handed over to be written. Three things are only tested, for every command: that each file on disk then holds those chunks, that the printed reports, counts and maps show what was decided, and that the command succeeds when it should.

**Reading and writing**
- A world that opens has exactly the chunks that are in its folder's `.region` files. None is skipped or made up.
- A chunk's record is accepted just when it's valid, and reads back as the chunk and terrain that were written.
- A sector table is accepted just when its header and checksum are right, and its records lie in the file without sharing a sector. Any file that the tool encodes has such a table, and gives back each record byte for byte.

**Trimming**
- The copy has every changed chunk, and every chunk within `--margin` of one, even in the rectangle of `--drop`. Outside that rectangle, it has every chunk that was visited for `--min-visit`. If a link joins two chunks, wherever they are, it has both or neither.
- A chunk stays in the rectangle of `--drop` only if it's changed, in a margin, or linked to a chunk in the copy. That the link has to lead back to a home, a margin or a visited chunk is only tested.
- Both maps are drawn from the same choice of chunks that a trim with those options saves.
- If the copy has an object, it has every object that this one links to, and every object that links to this one, wherever they are now.
- A kept chunk has the bytes that were read, and a dropped one is gone.

**Restoring**
- The copy never has two objects with the same identity.
- A chunk that's outside the area, or that the backup lacks, has the bytes that were read from the world.
- A restored chunk has the backup's terrain, and only the backup's objects. An object is left out only if its identity is already in the copy, and it's then noted as a duplicate.
- The search for broken links finds each one whose object isn't where it points, and each portal whose partner doesn't link back to both its identity and its chunk. It finds no others.
- The search for removed objects finds exactly those whose identities are gone.
- The search for chunks that lose player changes finds exactly those that have fewer in the copy, with both counts.

**Checking and repairing**
- `check` reads every region file and writes nothing. If it prints a report, it exits with 0 just when the other commands would find no damage in those files. It doesn't look for missing files, duplicated objects or broken links.
- A repaired copy has every sound chunk of the world, with the bytes that were read.
- Without `--accept-loss`, it has a chunk in every slot of the world's files, except where a table says that there's none, matches its checksum and points to no other region's chunk. It also has a chunk wherever any named backup has a sound one that a player changed. So a home can still be lost without that option: if its file was deleted and no backup has the home, or if the backup that fills its place is older than the home.
- A repaired copy never has two objects with the same identity. It has at least one chunk, and its regions are encoded so that they pass `check`.
- A backup fills just the slots that were found damaged or in doubt, and are still empty. A repair that fails prints no report.

**Saving**
- The program only writes by making a new folder, and never asks to replace one. A restore or a repair without `--out` writes nothing.
- A trim, or a restore or a repair with `--out`, only succeeds once the folder at `--out` is finished.
- Before a copy is begun, the world and each backup are checked to see that `--out` isn't inside them. Before it's finished, they're listed again, and their region files' names, sizes and times have to match. That these checks catch a bad `--out` or a changed file is only tested, and so is noticing a running game, with or without symbolic links.

## What's checked on every run
Each region's chunks are decoded just before they're saved, and compared with what was decided. It's proved that no region skips this check. It doesn't compare terrain. The proofs above cover that, except for a chunk that a repair takes from a backup, whose terrain is only tested.

## What's only tested
- That the encodings and the files' names are FORMAT.md's, by examples worked by hand and a separate reader in Python.
- That the commands succeed on sound worlds, and that each file holds its encoded region.
- That a chunk full of links, an identity that many links and objects share, or a wide margin around many homes, doesn't make a command slow.
- That a trim keeps no more than the rules call for, and that a restore's report prints what the searches find, including the order of the chunks that lose player changes, against plain models. The restore's model also tests which duplicate survives, and the order of a restored chunk's objects.
- Against a plain model: whether damage is called a table's or a chunk's, the reports of `check` and `repair`, that backups are tried in the order named, that a filled chunk has its backup's terrain, and that a repair asks for `--accept-loss` only if it has to.
- That `check` and `repair` refuse what the other commands do apart from damage, such as a misnamed file, and stay quick on wrecked tables.
- Parsing the command line, the messages, the maps and the generator.
- By simulation, that a new folder is whole or missing after a kill, a power cut or a disk failure, that clearing away a killed run's files never removes an input, and that an input that changes during a trim, a restore or a repair is noticed.

**Stop the game first.** The tool compares each file's size and times, and asks whether a program has it open for writing. It asks through symbolic links too. Only Linux can answer, for your own files on a local disk, and not if you name their folder as `/proc/self/cwd` or `/dev/fd/N`. Without an answer, the tool can miss a save that leaves the times alone, as one through a memory mapping may.
