# Notes

## Open questions
None.

## Rules that must always hold
1. A chunk that one of us changed is never trimmed, and nor is the margin that we chose around it.
2. Trimming never cuts a link. If it keeps an object, it keeps every object that this one links to, and every object that links to this one, wherever they are now. A link's own chunk and the chunk that it names are kept or dropped together too.
3. A kept chunk is the same in the copy, byte for byte.
4. A restore never leaves two objects with the same identity.
5. A restore changes nothing outside its rectangle.
6. A restore tells us of every broken portal, and of every object that it would have duplicated.
7. Our world and our backups are never written to, and a copy appears whole or not at all.

## Other rules
- Only a changed chunk gets a margin. One that's visited or linked is kept alone.
- Links count in both directions and for every kind of object, and chains are followed from every kept chunk, not only from changed ones.
- A link keeps the chunk that it names even if its identity is nowhere in the world, and every chunk that holds that identity even if the named chunk is missing or holds it too. A missing chunk or identity joins nothing, and nor does an identity that no link names.
- A trim rewrites no link. The picture draws a link's line only to the chunk that it names, and a restore reports a link to an object that has moved as broken.
- A damaged or misnamed region file, in a world or a backup, stops the command, since an unreadable chunk might be a home. So does one that's a symbolic link out of its folder. Damage stops a restore even inside its rectangle. To get past it, move the file out of the world and restore its whole region, which loses that region's newer work.
- A folder with no region files isn't a world. A file whose name doesn't end in `.region`, in any case, isn't copied. A trim or a restore warns of each one in the world's folder.
- `--out` can't exist already or be inside an input, and its parent has to exist. A run that's killed may leave `.partial-tree-of-NAME` beside it, which the next run with that `--out` removes. Nothing in such a folder is accepted as a world or a backup.
- A copy gets the usual permissions of a new folder, and not the world's.
- Stop the game first. No copy is made while it has a region file open for writing, even if it's idle. If an input is seen to change before the copy is finished, even in its permissions, nothing is written.
- A restore prints its report after the copy appears. If the report is lost, as in a closed pipe, the same command without `--out` prints it again.
- A trim that would keep nothing is refused, and so is a restore of an area where the backup has nothing.
- A restore leaves alone a chunk that the backup lacks, and the report counts it. So it doesn't undo building on land that a trimmed backup lacks.
- The present world's copy of a duplicated object survives a restore. If the backup's rectangle has an identity twice, the first one that's read is kept.
- A restore is refused if the world has duplicates that it wouldn't replace, and names a pair.
- A portal with no link, or that links to itself by both its identity and its chunk, is unlit and isn't reported. A portal that leads to an unlit one is.
- A linked portal is broken unless its partner links back to it. A restore reports broken links, marks those that were already broken, mends none, and still exits with 0.
- A square of the text map that covers several chunks shows the first of changed, linked, margin and visited that it has. It looks dropped only if all of it is.
