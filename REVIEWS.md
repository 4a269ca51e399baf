# Reviews

## 2027-01-08, at a54d21a
One bug, which needs an unusual world folder. None in `--drop`.

### Tried
- 3,000 random worlds through the built program, against a separate model in Python: `trim` and both maps with `--drop`, `restore`, and `check` and `repair` after flipped bits, zeroed sectors and cut files. They had free sectors, shared identities, stray links, and chunks on region borders and at the grid's edges. The copies' bytes, the maps, a trim's counts and the broken links all matched. The picture was parsed, but not looked at.
- Odd durations, corners and `--out` names, a name that isn't UTF-8, a pipe or a folder named like a region file, and a full standard output.
- In the middle of a trim: a second trim to the same `--out`, a folder appearing there, a region file replaced, and a kill and a rerun.
- A 794 MiB world, where a map, a trim or a restore took under 3 seconds, and a check with every entry stretched took 7. A region file padded to 5 GiB was trimmed in 13.

### Bug: a running game isn't noticed if its region file is a symbolic link, and a trim can then lose a home
On Linux, with your own files on a local disk, and a link that stays inside the world's folder, which is allowed:

    worldtrim generate --out w --seed 7 --players 2 --radius 24
    mv w/r.0.0.region w/home.dat
    ln -s home.dat w/r.0.0.region
    worldtrim trim w --out copy 3>> w/r.0.0.region

**Right answer:** exit code 1, "another program has it open for writing", and no copy, as happens without the link. NOTES.md says that no copy is made while the game has a region file open for writing.

**What it did:** it wrote `copy` and exited with 0. It only warned that `home.dat` won't be copied. `restore` and `repair` write their copies too.

**How that loses a home:** I added such a link to a larger world, for a region with one unvisited chunk, 5000,5000. Another program mapped that file into memory and saved the chunk unchanged. I paused the trim once `.partial-tree-of-NAME` appeared, saved the chunk with 9 player changes through the mapping, and let the trim go on. It exited with 0, and the copy lacked the chunk, which `map` now shows as changed. Without the link, the same steps are refused.

### For the owner to decide
Each of these follows the rules as they're written, but could hurt. I saw each one happen.
1. **A region file that's overwritten by another region's loses homes without `--accept-loss`.** The world has 0,0, a home at 5,5, and 32,0. Copy `r.1.0.region` over `r.0.0.region`, and repair with `--out` from a full backup. The table passes its checksum, so only 0,0 is damaged. The report says `Lost chunks: none` and `Slots still in doubt: none`, and the copy has no home. Should a table whose records belong to another region count as damaged?
2. **A deleted region file goes unmentioned.** Delete that world's `r.0.0.region`. `check` passes, and `repair` reports no loss and leaves the home out, though the backup has it. Should `repair` mention changed chunks that only a backup has?
3. **An old backup can replace a home with bare land, without `--accept-loss`.** Flip a bit in the home, and repair from a backup made before it was built. The report says `Lost chunks: none`. Its only hint is `(0 changed by a player)`.
4. **A trim doesn't say which objects it drops.** A chest and a pet with no links, in a long-visited chunk that nobody changed, go with `--drop`. A restore lists the objects that it removes, but a trim and the maps don't.
5. **`--drop` doesn't say what it spared.** For a lake in a home's margin it prints `Dropping 0 chunks`, as for an empty rectangle, and the lake won't regrow. This is NOTES.md's open question.
6. **A second `--drop` silently replaces the first,** so with two lakes only one goes. The `Dropping` line does name which.
7. **`check` passes a world that has one identity twice,** which `repair` then refuses. No command lists all such objects.
8. **A restore's copy appears even if its report can't be printed,** as on a full disk. It does exit with an error.
