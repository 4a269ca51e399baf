# Notes

## Open questions
The spec leaves these open. Each says what the tool does today.

- **Which way does a link count?** The spec says both "anything linked to them" and "everything it links to". A link keeps the chunks at both of its ends, and chains are followed from every kept chunk, not only from changed ones.
- **What does a restore do with a chunk that the backup lacks?** Backups are usually trimmed, so a gap says little. The chunk stays as it is, and the report counts it. So a restore doesn't undo building on land that the backup lacks.
- **Which copy of a duplicated object survives a restore?** The one in the present world, so that nothing outside the rectangle changes.
- **What if the world already has duplicates that a restore wouldn't replace?** The restore is refused, and names a pair. It could only keep rule 4 by breaking rule 5.
- **Is a portal with no link broken?** It's taken to be unlit, and isn't reported. Nor is one that links to itself. A portal that leads to either of those is reported.
- **Should a restore mend a damaged chunk?** Damage stops it, even inside the rectangle. For now, move the damaged file out of the world and restore its whole region, which loses that region's newer work. The alternative is to accept damage in just the chunks that are replaced.
- **Does a link follow an object that has moved?** It keeps the chunk that it names, even if its object isn't there, so the object's new chunk may be trimmed. The alternative is to keep that chunk too.
- **May a copy be made while the game is running but idle?** Not if it has a region file open for writing, since its saves might not show. The alternative is a warning.
- **Should a private world's copy be private?** A copy gets the usual permissions of a new folder, and not the world's.

## Rules that must always hold
1. A chunk that one of us changed is never trimmed, and nor is the margin that we chose around it.
2. Trimming never cuts a link: if one end is kept, so is the other.
3. A kept chunk is the same in the copy, byte for byte.
4. A restore never leaves two objects with the same identity.
5. A restore changes nothing outside its rectangle.
6. A restore tells us of every broken portal, and of every object that it would have duplicated.
7. Our world and our backups are never written to, and a copy appears whole or not at all.

## Other rules
- Only a changed chunk gets a margin. One that's visited or linked is kept alone.
- A link to a missing chunk keeps nothing.
- A damaged or misnamed region file, in a world or a backup, stops the command, since an unreadable chunk might be a home. So does one that's a symbolic link out of its folder.
- A folder with no region files isn't a world. A file whose name doesn't end in `.region`, in any case, isn't copied. A trim or a restore warns of each one in the world's folder.
- `--out` can't exist already or be inside an input, and its parent has to exist. A run that's killed may leave `.partial-tree-of-NAME` beside it, which the next run with that `--out` removes. Nothing in such a folder is accepted as a world or a backup.
- Stop the game first. If an input is seen to change before the copy is finished, even in its permissions, nothing is written.
- A restore prints its report after the copy appears. If the report is lost, as in a closed pipe, the same command without `--out` prints it again.
- A trim that would keep nothing is refused, and so is a restore of an area where the backup has nothing.
- If the backup's rectangle has an identity twice, the first one that's read is kept.
- A linked portal is broken unless its partner links back to it. A restore reports broken links, marks those that were already broken, mends none, and still exits with 0.
- A square of the text map that covers several chunks shows the first of changed, linked, margin and visited that it has. It looks dropped only if all of it is.
