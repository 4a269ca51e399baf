# worldtrim
worldtrim shrinks a building game's world that has grown too large to back up. It writes a copy without the terrain that players barely visited, and keeps their homes, the land around them and anything that's linked to them. It can also restore a rectangle from a backup, check a world for damage, and repair it from backups. It never changes a world, since each command that writes makes a new folder.

## Chunks, regions and links
- A **chunk** is one square of the world's grid. Its position is written X,Z, where X grows to the east and Z to the south. It holds terrain and objects, such as beds, pets and portals. It also records how long players have spent there, and how many changes they have made. The tool treats any chunk that a player changed as a home.
- A **region** is a square of 32 by 32 chunks that are saved in one file, such as `r.0.0.region`. A world is a folder of these files. Each begins with a **sector table**, which has a **slot** for each position, and says where in the file to find that chunk's bytes, called its **record**.
- A **link** leads from one object to another, as from a portal to its far end, or from a pet to its bed. Each object has an **identity**, a number that stays the same when it moves. A link names the other object's identity, and the chunk where that object should be.

## Trimming a world
Build the tool with `stet build -o tmp/worldtrim`, and put that file on your PATH. You can then run all the examples on this page, in order, in an empty folder. Type what follows each `$`. The first one makes up a world in which four friends have played for 30 days.

    $ worldtrim generate --out world
    Wrote world: 17,107 chunks, 36.0 MiB.

Start with a map, which shows what a trim would keep, and why.

    $ worldtrim map world --size 20
    Chunks -74,-80 to 96,96, 9 by 9 to a square. North is up.
    -80           . . . .             .
    -71           . . . . .   . . . . . . .
    -62         . . @@. . . . . . . . . oooo
    -53         . . . . . . . . . . . . oo. @@
    -44 . . . . . @@. . . . . . . . oo. . . .
    -35 . . . . . . . . . . . @@oo. . . . . .
    -26     . . . . . . . . oo++++@@. . . . .
    -17   . . . . . oooo. @@@@##++##++. . . @@
     -8   . . . . . @@. . ++##++++##++. ++++oo
      1     . . . . . . . ++##++oooooo. @@##.
     10         . . . oo++##++oooo@@. . oo. .
     19       . . . . . ++##++. oooo. . . oo.
     28     . . . . . oo. . . . oo. . . . . .
     37     . . . . . oo. . . . oo. . . @@. .
     46     . . . . . . . . . . oo. . . . . .
     55       . . . . . . . . . . . . . . . .
     64       . . . . . . . .       . . . . .
     73       . . .   . . .           . . . .
     82       .     . . .               . . .
     91               .                   . .
    ## changed by a player   ++ in the margin   oo visited   @@ linked   . dropped
    Keeping 809 of 17,107 chunks: 49 changed by a player, 679 in the margin, 69 visited, 12 linked.

**Stop the game first,** before a trim or any other command that writes a copy. Otherwise the copy could miss what someone has just built. The tool refuses if it notices a running game, but [it can't always tell](#limits).

    $ worldtrim trim world --out small
    Keeping 809 of 17,107 chunks: 49 changed by a player, 679 in the margin, 69 visited, 12 linked.
    Wrote small: 2.2 MiB, from 36.0 MiB.

The folder `small` is a world of its own, and `world` is as it was. You can keep `small` as your backup. To play in it instead, move `world` somewhere safe, and put `small` in its place before you start the game. The game makes dropped terrain afresh. Only region files are copied, so bring over any other file that the trim warned you of, and keep the original until you're happy with the copy.

### Choosing what's kept
A trim keeps three kinds of chunk, and a map with the same options shows the same ones.
- It keeps each chunk that a player changed, and a margin of 4 chunks on every side. Use `--margin` for another width.
- It keeps each chunk that was visited for at least five minutes. Use `--min-visit` for another time, such as `90s` or `1h`.
- It keeps each chunk that a chain of links joins to one of those, in either direction. A link joins its own chunk to the chunk that it names, and to every chunk that holds an object with the identity that it names, so an object that has moved is kept too.

For a closer look, give `--area` two opposite corners of a rectangle. A rectangle always includes both corners. For a picture of every chunk and link, use `--svg`.

    $ worldtrim map world --area 14,7 21,12
    Chunks 14,7 to 21,12, 1 by 1 to a square. North is up.
     7 . ++++++++++++++
     8 . . ++++++++++++
     9 . . . . . . . .
    10 . . . oo. . . .
    11 . . . oooo. . .
    12 ++++++. . . . .
    ## changed by a player   ++ in the margin   oo visited   @@ linked   . dropped
    Keeping 809 of 17,107 chunks: 49 changed by a player, 679 in the margin, 69 visited, 12 linked.
    $ worldtrim map world --svg > map.svg

To let a worn-out place regrow, give `--drop` its rectangle. It's then dropped however long it was visited, even with `--min-visit 0s`. **A changed chunk, its margin and any chunk that's linked to a kept one still stay,** so try the option on a map first. The `Dropping` line counts the rectangle's chunks that the copy won't have, including those that would have gone anyway.

    $ worldtrim trim world --out fresh --drop 17,10 18,11
    Keeping 806 of 17,107 chunks: 49 changed by a player, 679 in the margin, 66 visited, 12 linked.
    Dropping 4 chunks in 17,10 to 18,11.
    Wrote fresh: 2.2 MiB, from 36.0 MiB.

## Restoring a rectangle
A restore takes the chunks that a backup has in a rectangle, and all the others from the world. Here the backup is the same world, 20 days earlier. If you leave out `--out`, you only get the report.

    $ worldtrim generate --out backup --days 10
    Wrote backup: 9,811 chunks, 22.3 MiB.
    $ worldtrim restore world backup --area 31,-14 32,-13 --out mended
    Restoring 4 chunks in 31,-14 to 32,-13.
    Chunks that lose player changes: 4
      31,-14 goes from 565 to 67
      31,-13 goes from 62 to 0
      32,-14 goes from 184 to 0
      32,-13 goes from 338 to 0
    Objects left out, because they would be duplicated: 1
      pet #11 at 31,-14 is already at 10,-11
    Objects removed with the chunks that are replaced: 1
      portal #30 at 31,-13
    Broken portals and other links: 1
      portal #31 at 45,16 links to #30 at 31,-13, but that object isn't there
    Wrote mended: 36.0 MiB.

The report first lists each replaced chunk that has fewer player changes in the backup, if there are any. Next come the backup's objects that were left out because the world has them elsewhere, the objects that disappear with the replaced chunks, and each link that's broken afterward. The restore goes ahead all the same, so read the report before you delete the original.

## Checking and repairing
A map, a trim or a restore stops at any damage, since a chunk that can't be read might be a home. `check` lists the damaged sector tables and the damaged chunks, and counts the **sound** chunks, which are those that can still be read. This example wrecks one file in a copy of the world.

    $ cp -r world hurt
    $ echo oops > hurt/r.0.0.region
    $ worldtrim check hurt
    Damaged tables: 1
      r.0.0.region
    Damaged chunks: none
    Sound: 16,083 chunks.

Under a damaged table, each slot without a sound chunk is **in doubt**, because it may have had one. A repair keeps every sound chunk, and fills each damaged chunk and each slot in doubt from the first backup that has a sound chunk there, so name the newest first. Backups may be trimmed or damaged themselves. As with a restore, you only get the report if you leave out `--out`.

    $ worldtrim generate --out sunday --days 28
    Wrote sunday: 16,337 chunks, 34.7 MiB.
    $ worldtrim generate --out monday --days 29
    Wrote monday: 16,475 chunks, 34.9 MiB.
    $ worldtrim repair hurt monday sunday --out fixed
    Damaged tables: 1
      r.0.0.region
    Damaged chunks: none
    Sound: 16,083 chunks.
    From monday: 1,024 chunks (22 changed by a player).
    From sunday: 0 chunks (0 changed by a player).
    Lost chunks: none
    Slots still in doubt: none
    Objects left out, because they would be duplicated: none
    Broken portals and other links: none
    Wrote fixed: 36.0 MiB.

In two cases the copy might lack a home, so it's only written if you add `--accept-loss`:
- A damaged chunk is lost, or a slot is still in doubt, because no backup could fill it.
- A backup has a sound, changed chunk where the repaired world has none, as when a region file was deleted. The report lists each one, with the first backup that has it.

A repair doesn't bring back chunks of the second kind, since you may have removed them on purpose, but a restore can. If the world or the backup is also damaged, repair it first, and use that copy.

    $ rm hurt/r.0.0.region
    $ worldtrim repair hurt monday | grep -A 2 'only a backup'
    Changed chunks that only a backup has: 22
      18,0 in monday
      20,0 in monday
    $ worldtrim restore hurt monday --area 0,0 31,31 --out regained
    Restoring 1,024 chunks in 0,0 to 31,31.
    Objects left out, because they would be duplicated: none
    Objects removed with the chunks that are replaced: none
    Broken portals and other links: none
    Wrote regained: 36.0 MiB.

## Help and exit codes
Each command has `--help`. The exit code is 0 for success, 1 for a failure or for damage that `check` finds, and 2 for a wrong command line. [NOTES.md](NOTES.md) has the finer rules, such as just what counts as damage, and [FORMAT.md](FORMAT.md) describes the files.

## Limits
**The tool can miss a running game.**
- Before it finishes a copy, it compares each file's size and times, and asks whether a program has it open for writing. It asks through symbolic links too. Only Linux can answer, for your own files on a local disk, and not if you name their folder as `/proc/self/cwd` or `/dev/fd/N`. Without an answer, the tool can miss a save that leaves the times alone, as one through a memory mapping may.
- A save that's made while a copy is being flushed to disk, at the very end, isn't noticed.
- `check`, and a repair without `--out`, don't notice a running game, so a half-saved chunk looks damaged.

**Some losses aren't reported.**
- A restore only compares the numbers of player changes, so it doesn't list a different building with as many changes.
- `check` doesn't look for missing files, duplicated objects or broken links.
- A repair can still lose a home without `--accept-loss`, if the home's file was deleted and no backup has the home, or if the backup that fills its place is older than the home.

**Large or wrecked worlds take time and memory,** though terrain is only held one region at a time.
- Trimming a 5 GiB world of 2.3 million chunks took about 200 MB, and under 3 seconds with its files in the disk cache.
- Checking a 7.7 GiB world of 3.5 million chunks took about 300 MB and 1 to 3 seconds. With every chunk damaged, repairing it from five backups took 900 MB and 25 seconds.
- The slowest damage that we tried stretches every table entry to the end of its file, since each one's checksum has to be worked out. That check took 72 seconds. Entries that seem to start another region's record are slow for the same reason. A hand-made table with 1,024 different ones, of 256 MiB each, took 22 seconds.

## What's proved
A proof covers every input, while a test only tries some. `stet prove` checks the proofs, and `stet test --scripts` runs the tests.

The proofs follow a world from the bytes that are read to the chunks that are handed over to be written. Three things are only tested, for every command: that each file on disk then holds those chunks, that the printed reports, counts and maps show what was decided, and that the command succeeds when it should.

**Reading and writing**
- A world that opens has exactly the chunks that are in its folder's `.region` files. None is skipped or made up.
- A chunk's record is accepted just when it's valid, and reads back as the chunk and terrain that were written.
- A sector table is accepted just when its header and checksum are right, and its records lie in the file without sharing a sector. Any file that the tool encodes has such a table, and gives back each record byte for byte.

**Trimming**
- The copy has every changed chunk, and every chunk within `--margin` of one, even in the rectangle of `--drop`. Outside that rectangle, it has every chunk that was visited for `--min-visit`. If a link joins two chunks, wherever they are, it has both or neither.
- A chunk stays in the rectangle of `--drop` only if it's changed, in a margin, or linked to a chunk in the copy. That the link has to lead back to a home, a margin or a visited chunk is only tested.
- Both maps are drawn from the same choice of chunks that a trim with those options saves.
- If the copy has an object, it has every object that this one links to, and every object that links to this one, wherever they are now.
- A kept chunk has the bytes that were read, and a dropped one is gone.

**Restoring**
- The copy never has two objects with the same identity.
- A chunk that's outside the area, or that the backup lacks, has the bytes that were read from the world.
- A restored chunk has the backup's terrain, and only the backup's objects. An object is left out only if its identity is already in the copy, and it's then noted as a duplicate.
- The search for broken links finds each one whose object isn't where it points, and each portal whose partner doesn't link back to both its identity and its chunk. It finds no others.
- The search for removed objects finds exactly those whose identities are gone.
- The search for chunks that lose player changes finds exactly those that have fewer in the copy, with both counts.

**Checking and repairing**
- `check` reads every region file and writes nothing. If it prints a report, it exits with 0 just when the other commands would find no damage in those files.
- A repaired copy has every sound chunk of the world, with the bytes that were read.
- Without `--accept-loss`, it has a chunk in every slot of the world's files, except where a table says that there's none, matches its checksum and points to no other region's chunk. It also has a chunk wherever any named backup has a sound one that a player changed. That still leaves [two ways to lose a home](#limits).
- A repaired copy never has two objects with the same identity. It has at least one chunk, and its regions are encoded so that they pass `check`.
- A backup fills just the slots that were found damaged or in doubt, and are still empty. A repair that fails prints no report.

**Saving**
- The program only writes by making a new folder, and never asks to replace one. A restore or a repair without `--out` writes nothing.
- A trim, or a restore or a repair with `--out`, only succeeds once the folder at `--out` is finished.
- Before a copy is begun, the world and each backup are checked to see that `--out` isn't inside them. Before it's finished, they're listed again, and their region files' names, sizes and times have to match. That these checks catch a bad `--out` or a changed file is only tested, and so is noticing a running game, with or without symbolic links.

## What's checked on every run
Each region's chunks are decoded just before they're saved, and compared with what was decided. It's proved that no region skips this check. It doesn't compare terrain. The proofs above cover that, except for a chunk that a repair takes from a backup, whose terrain is only tested.

## What's only tested
- Examples worked by hand, and a separate reader in Python, test that the encodings and the files' names are FORMAT.md's.
- Tests check that the commands succeed on sound worlds, and that each file holds its encoded region.
- Slow, plain models of the commands test that a trim keeps no more than the rules call for, and that a restore's report prints what the searches find, including the order of the chunks that lose player changes. The restore's model also tests which duplicate survives, and the order of a restored chunk's objects.
- Another model tests the reports of `check` and `repair`, and whether damage is called a table's or a chunk's. It also tests that backups are tried in the order named, that a filled chunk has its backup's terrain, and that a repair asks for `--accept-loss` only if it has to.
- Tests check that `check` and `repair` refuse what the other commands do apart from damage, such as a misnamed file.
- Scripts test that a chunk full of links, an identity that many links and objects share, or a wide margin around many homes doesn't make a command slow. They also time a repair of two kinds of wrecked table.
- Simulations test that a new folder is whole or missing after a kill, a power cut or a disk failure, and that clearing away a killed run's files never removes an input. They also test that an input that changes during a trim, a restore or a repair is noticed, within the limits above.
- The command line, the messages, the maps, the generator and this page's examples are only tested.
