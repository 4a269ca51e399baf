# Reviews
Each describes the program at the commit that it names. Both bugs have since been fixed, and so have points 1, 2 and 9. The owner asked for no change on the other points.

## 2027-01-08, at a54d21a
One bug, which needs an unusual world folder. None in `--drop`.

### Tried
- 3,000 random worlds through the built program, against a separate model in Python: `trim` and both maps with `--drop`, `restore`, and `check` and `repair` after flipped bits, zeroed sectors and cut files. They had free sectors, shared identities, stray links, and chunks on region borders and at the grid's edges. The copies' bytes, the maps, a trim's counts and the broken links all matched. The picture was parsed, but not looked at.
- Odd durations, corners and `--out` names, a name that isn't UTF-8, a pipe or a folder named like a region file, and a full standard output.
- In the middle of a trim: a second trim to the same `--out`, a folder appearing there, a region file replaced, and a kill and a rerun.
- A 794 MiB world, where a map, a trim or a restore took under 3 seconds, and a check with every entry stretched took 7. A region file padded to 5 GiB was trimmed in 13.

### Bug: a running game isn't noticed if its region file is a symbolic link, and a trim can then lose a home
On Linux, with your own files on a local disk, and a link that stays inside the world's folder, which is allowed:

    worldtrim generate --out w --seed 7 --players 2 --radius 24
    mv w/r.0.0.region w/home.dat
    ln -s home.dat w/r.0.0.region
    worldtrim trim w --out copy 3>> w/r.0.0.region

**Right answer:** exit code 1, "another program has it open for writing", and no copy, as happens without the link. NOTES.md says that no copy is made while the game has a region file open for writing.

**What it did:** it wrote `copy` and exited with 0. It only warned that `home.dat` won't be copied. `restore` and `repair` write their copies too.

**How that loses a home:** I added such a link to a larger world, for a region with one unvisited chunk, 5000,5000. Another program mapped that file into memory and saved the chunk unchanged. I paused the trim once `.partial-tree-of-NAME` appeared, saved the chunk with 9 player changes through the mapping, and let the trim go on. It exited with 0, and the copy lacked the chunk, which `map` now shows as changed. Without the link, the same steps are refused.

### For the owner to decide
Each of these follows the rules as they're written, but could hurt. I saw each one happen.
1. **A region file that's overwritten by another region's loses homes without `--accept-loss`.** The world has 0,0, a home at 5,5, and 32,0. Copy `r.1.0.region` over `r.0.0.region`, and repair with `--out` from a full backup. The table passes its checksum, so only 0,0 is damaged. The report says `Lost chunks: none` and `Slots still in doubt: none`, and the copy has no home. Should a table whose records belong to another region count as damaged?
2. **A deleted region file goes unmentioned.** Delete that world's `r.0.0.region`. `check` passes, and `repair` reports no loss and leaves the home out, though the backup has it. Should `repair` mention changed chunks that only a backup has?
3. **An old backup can replace a home with bare land, without `--accept-loss`.** Flip a bit in the home, and repair from a backup made before it was built. The report says `Lost chunks: none`. Its only hint is `(0 changed by a player)`.
4. **A trim doesn't say which objects it drops.** A chest and a pet with no links, in a long-visited chunk that nobody changed, go with `--drop`. A restore lists the objects that it removes, but a trim and the maps don't.
5. **`--drop` doesn't say what it spared.** For a lake in a home's margin it prints `Dropping 0 chunks`, as for an empty rectangle, and the lake won't regrow. This is NOTES.md's open question.
6. **A second `--drop` silently replaces the first,** so with two lakes only one goes. The `Dropping` line does name which.
7. **`check` passes a world that has one identity twice,** which `repair` then refuses. No command lists all such objects.
8. **A restore's copy appears even if its report can't be printed,** as on a full disk. It does exit with an error.

## 2027-01-08, at e2b7851
A second look, where the first didn't. One small bug, in a restore's report. The code is the same, so the bug above is still open.

### Tried
- 1,705 runs of `trim`, `restore`, `repair`, `check` and `map`, each with one system call made to fail, such as a read, a listing, a write, a flush or the rename. Every copy was right or missing, no report was wrong, and no input changed. If the very last flush fails, the exit code is 1 and the copy is there.
- 150 generated worlds, each through a chain of up to eight trims and restores from three ages, against a model in Python. The chunks and a restore's three lists matched. Restoring everything undid a trim byte for byte, also with extreme seeds, radius 0, ten years of play and a 2.2 GiB world.
- Worlds and `--out` behind links and `link/..`, dangling and hard links, a backup inside its world, a world as its own backup, links and strangers' files at `.partial-tree-of-NAME`, odd names for backups, and two umasks.
- 40 trims of one world at once, and 2,853 checks while another program kept opening a region file.
- 67,600 region files with a limit of 256 open ones, where a copy took about 12 seconds. Only far-fetched input was slow: `map --size 999999` with an outpost at 100000,100000 took 80 seconds, and `generate --radius 0 --players 20000` took 11.
- The picture still hasn't been looked at, since there's no browser here.

### Bug: a link that was already broken isn't marked so, if the restore moves its object

    worldtrim generate --out now --days 60
    worldtrim generate --out then --days 30
    rm now/r.1.-1.region then/r.1.-1.region     # pet #7's bed is gone from both
    worldtrim restore now then --area -96,-96 96,96

**Right answer:** the pet's line ends in `(already broken)`. NOTES.md says that a restore marks the links that were already broken. In `now` the same pet has the same link with the same fault, as `--area 0,0 0,0` shows:

    pet #7 at 15,15 links to #5 at 48,-8, but that chunk doesn't exist (already broken)

**What it did:** it left the mark off, so the restore seems to break the link. Only the report is wrong.

    pet #7 at 73,6 links to #5 at 48,-8, but that chunk doesn't exist

### For the owner to decide
As above, each follows the written rules but could hurt, and I saw each one happen.

9. **A restore doesn't say that it replaces someone's building.** A chunk with 5,000 player changes and no objects is in the rectangle, and is bare land in the backup. The report says `Restoring 2 chunks` and `none` three times, and the building is gone. Should it count the changed chunks that it replaces, as it does those that it leaves alone? That would show a mistyped corner.
10. **A save near the end of a copy isn't noticed,** even on Linux with no links. In a 6-second trim of 2.2 GiB with `--min-visit 0s`, I opened a region file 0.7 seconds before the end, saved a new home and kept the file open. `--out` didn't exist yet. The trim exited with 0, and the copy had the old chunk. So did `restore` and `repair`. An earlier save is refused. The blind time was about a second here, while the copy was flushed, so a slow disk would lengthen it. README.md's last paragraph doesn't mention it.
11. **Other files get no warning in a backup, or from `check`.** Gzip one of a backup's region files. `check` passes that backup, and a restore across that region exits with 0 without its home. If the world lacks the chunk too, no line mentions it. `check` also passes a world with a damaged region file in a subfolder.
12. **A repair can swap an intact home for an older one, without `--accept-loss`.** Zero the first 512 bytes of a full region's file. All 63 records that lost their entries are still in it, but free sectors are never searched. So a home with 50 changes became the backup's, with 1.
13. **Restoring a rectangle in two halves can lose a pet that one restore keeps.** It's at 0,0 in the backup and at 9,0 now. Restoring 0,0 leaves it out as a duplicate, and then restoring 9,0 removes it. A single restore also removes a pet that has only wandered into the rectangle. The report does list it as removed.
14. **`check` and a repair's report don't mention a running game.** With a file open for writing and a chunk half saved, `check` calls the chunk damaged, and `repair` calls it lost. Once the save ends, `check` passes.
15. **One far outpost makes the default maps useless.** With a chunk at 100000,100000, all the rest of the default world is one `##` square, though over nine tenths of it would go. In the picture, it would be under two pixels wide. `--area` gets around it.
