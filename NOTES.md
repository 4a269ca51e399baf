# Notes

## Open questions
The spec leaves these open. Each was settled in the way that loses less.

- **Which way does a link count?** The spec says both "anything linked to them" and "everything it links to". A link keeps the chunks at both of its ends, and chains are followed from every kept chunk, not only from changed ones.
- **What does a restore do with a chunk that the backup lacks?** Backups are usually trimmed, so a gap says little. The chunk stays as it is, and the report counts it. So a restore doesn't undo building on land that the backup lacks.
- **Which copy of a duplicated object survives a restore?** The one in the present world, so that nothing outside the rectangle changes.
- **What if the world already has duplicates that a restore wouldn't replace?** The restore is refused, and names a pair. It could only keep rule 4 by breaking rule 5.
- **Is a portal with no link broken?** It's taken to be unlit, and isn't reported. Nor is one that links to itself. A portal that leads to either of those is reported.

## Rules that must always hold
1. A chunk that one of us changed is never trimmed, and nor is the margin that we chose around it.
2. Trimming never cuts a link: if one end is kept, so is the other.
3. A kept chunk is the same in the copy, byte for byte.
4. A restore never leaves two objects with the same identity.
5. A restore changes nothing outside its rectangle.
6. A restore tells us of every broken portal, and of every object that it would have duplicated.
7. Our world and our backups are never written to, and a copy appears whole or not at all.

## Other rules
- Only a changed chunk gets a margin. One that's visited or linked is kept alone.
- A link keeps the chunk that it names, even if its object isn't there. A link to a missing chunk keeps nothing.
- A damaged or misnamed region file, in a world or a backup, stops the command, since an unreadable chunk might be a home. So does one that's a symbolic link out of its folder.
- A folder with no region files isn't a world. Other files in a world's folder aren't copied, and each gets a warning.
- `--out` can't exist already or be inside an input, and its parent has to exist. A run that's killed may leave `.partial-tree-of-NAME` beside it, which the next run with that `--out` removes.
- Stop the game first. If an input is seen to change before the copy is finished, nothing is written.
- A trim that would keep nothing is refused, and so is a restore of an area where the backup has nothing.
- If the backup's rectangle has an identity twice, the first one that's read is kept.
- A linked portal is broken unless its partner links back to it. A restore reports broken links, marks those that were already broken, mends none, and still exits with 0.
- A square of the text map that covers several chunks shows the first of changed, linked, margin and visited that it has. It looks dropped only if all of it is.
