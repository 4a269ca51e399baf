# Notes

## Rules that must always hold
1. A chunk that one of us changed is never trimmed, and nor is the margin that we chose around it.
2. Trimming never cuts a link. If it keeps an object, it keeps every object that this one links to, and every object that links to this one, wherever they are now. A link's own chunk and the chunk that it names are kept or dropped together too.
3. A kept chunk is the same in the copy, byte for byte, and a repair keeps every sound chunk of our world.
4. A map shows just what a trim with the same options keeps.
5. Neither a restore nor a repair ever leaves two objects with the same identity.
6. A restore changes nothing outside its rectangle.
7. A restore tells us of every broken portal, every object that it would have duplicated, and every chunk that loses player changes.
8. `check` passes just those worlds that the other commands can open, and it passes every repaired copy.
9. Unless we consent with `--accept-loss`, a repair drops no damaged chunk, and its copy has a chunk wherever a backup has a sound one that we changed.
10. Our world and our backups are never written to, and a copy appears whole or not at all.
11. A symbolic link never hides a running game.

## Other rules
- A link keeps the chunk that it names even if its identity is nowhere in the world, and every chunk that holds that identity even if the named chunk is missing or holds it too. A missing chunk or identity joins nothing, and nor does an identity that no link names.
- A chunk that's kept in the rectangle of `--drop` for a link counts as linked, however long it was visited. A chunk outside that was kept only for a link to a dropped one goes too.
- If `--drop` or `--area` is given twice, the last one counts.
- The picture draws a link's line only to the chunk that it names, even if its object has moved.
- Damage in the world or the backup stops a restore, whether it's inside the rectangle or not.
- A region file that's misnamed, that the system can't read, or that's a symbolic link out of its folder stops every command, even in a backup that a repair needs nothing from.
- A region file is one whose name ends in `.region`, in any case, and a folder with none isn't a world. A trim, a restore or a repair warns of each other file in the world's folder, but not in a backup's.
- `--out` can't exist already or be inside an input, and its parent has to exist. A run that's killed may leave `.partial-tree-of-NAME` beside it, which the next run with that `--out` removes. Nothing in such a folder is accepted as a world or a backup.
- A copy gets the usual permissions of a new folder, and not the world's.
- No copy is made while the game has a region file open for writing, even if it's idle. If an input is seen to change before the copy is finished, even in its permissions, nothing is written.
- A restore or a repair prints its report after the copy appears. If the report is lost, as in a closed pipe, the same command without `--out` prints it again.
- A trim or a repair that would leave no chunks is refused, and so is a restore of an area where the backup has nothing. That holds even without `--out`.
- A restore's report counts the rectangle's chunks that the backup lacks. They're left alone, so a restore doesn't undo building on land that a trimmed backup lacks.
- File order goes by region file name in byte order, then slot, then an object's place in its chunk. The lists of a check or a repair, and a restore's chunks that lose player changes, are in that order, whichever folder a chunk came from.
- Of two objects with one identity, a restore or a repair keeps the one in a chunk that stays. Otherwise it keeps the first, going by the backups as named, and then by file order.
- A restore or a repair is refused, even without `--out`, if the world's chunks that would stay hold an identity twice. It names a pair, and prints no report.
- A portal with no link, or that links to itself by both its identity and its chunk, is unlit and isn't reported. A portal that leads to an unlit one is.
- A link is broken if its object isn't in the chunk that it names. A portal's link is also broken if its partner doesn't link back. A restore or a repair reports the whole copy's broken links, mends none, and still exits with 0.
- A restore marks the links that were already broken, and a repair doesn't. A link was already broken if the world has an object with the same identity, kind and link, in any chunk, whose link is broken there for any reason.
- A square of the text map that covers several chunks shows the first of changed, linked, margin and visited that it has. It looks dropped only if all of it is.
- A chunk is sound if its table entry points to a valid record of that very position, after the header and within the file. Nothing else matters, and free sectors are never searched.
- A table is damaged if it's cut short, lacks `WTR1`, fails its checksum, gives one sector to two sound chunks, or has an entry that points to a valid record of another region's chunk, after the header and within the file. Each of its slots without a sound chunk is in doubt. In any other table, an entry with a size above 0 and no sound chunk is a damaged chunk.
- An empty slot, a missing file or missing padding, even the header's, isn't damage.
