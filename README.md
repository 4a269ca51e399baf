# worldtrim
Shrinks a building game's world by dropping barely visited terrain, while keeping homes, their surroundings and anything linked to them. It can also restore a rectangle from a backup. It never changes a world: each command that writes makes a new folder.

Build it with `stet build -o tmp/worldtrim`, and put that file on your PATH.

    worldtrim generate --out world              # a world after 30 days of play
    worldtrim generate --out backup --days 10   # the same world, 20 days earlier
    worldtrim map world                         # what would be kept, and why
    worldtrim map world --area 14,-20 45,-6     # a closer look
    worldtrim map world --svg > map.svg         # every chunk and link, as a picture
    worldtrim trim world --out small            # 36 MiB becomes about 2
    worldtrim restore world backup --area 25,-20 37,-8               # only reports
    worldtrim restore world backup --area 25,-20 37,-8 --out mended

Positions are a chunk's X,Z, and an area includes both corners. Each command has `--help`. The exit code is 0 for success, 1 for a failure and 2 for a wrong command line. [FORMAT.md](FORMAT.md) describes the files.

**`trim` keeps,** and `map` shows:
- each chunk that a player changed, and the square of `--margin` chunks around it (4 by default)
- each chunk that was visited for at least `--min-visit` (`5m` by default)
- each chunk that a chain of links joins to one of those, in either direction

**`restore`** takes the chunks that the backup has in the area, and all others from the world. It lists the objects that it left out because they would be duplicated, those that disappear with the replaced chunks, and each portal or other link that's broken afterward.

Terrain is held in memory one region at a time. Trimming a 5 GiB world of 2.3 million chunks took about 200 MB, and under 3 seconds with its files in the disk cache.

## What's proved
Of the decisions about what to keep and restore:
- Every changed chunk, every chunk in its margin and every chunk that was visited long enough is kept. If a link joins two chunks, both are kept or neither is.
- A restored world never has two objects with the same identity. Chunks outside the area are as they were. A restored chunk has the backup's objects and no others, apart from those that are listed as duplicates, whose identities are still in the world.
- Every link whose object isn't where it points is found.

Of the files:
- When a region file is read, trimmed and written, each kept chunk has the same bytes, and each dropped one is gone.
- The program writes files only through a library call that makes a new folder, and never asks it to replace one.

**Checked on every run:** each region's chunks are decoded just before they're saved, and compared with what was decided.

**Only tested:** encoding and decoding a chunk, finding a folder's chunks, accepting sound files and refusing damaged ones, that no more is kept than the rules call for, that a restore copies the right terrain, finding one-way portals and removed objects, the commands' handling of options, the reports, the maps and the generator. Simulations test that a new folder is whole or missing after a kill, a power cut or a disk failure, and that a world that changes during a trim is noticed.
