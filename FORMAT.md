# The world's files
Numbers are big-endian, and unsigned apart from coordinates, which are two's complement. Checksums are zlib's CRC-32.

## A region file
A world is a folder of files named `r.X.Z.region`. Each holds up to 32 by 32 chunks. The chunk at x,z is in region floor(x / 32), floor(z / 32), in slot (z mod 32) * 32 + (x mod 32).

A file is made of 512-byte sectors, and the first 17 are its header:

| Bytes | Field |
|-|-|
| 4 | `WTR1` |
| 4 | The checksum of the sector table |
| 1,024 * 8 | The sector table: for each slot, its record's first sector (4) and size in bytes (4). A size of 0 means no chunk |
| 504 | Padding |

Records may come in any order, with free sectors between them, but can't share a sector. The tool writes them in slot order with no free sectors, and pads with zeros.

## A chunk's record
| Bytes | Field |
|-|-|
| 4, 4 | The chunk's x and z |
| 1 | Its biome, from 0: ocean, beach, plains, forest, desert, mountains, snow |
| 4 | The seconds that players have spent in it |
| 4 | The number of changes that players have made to it |
| 8 | The number of objects |
| 10 or 26 each | The objects |
| the rest | Terrain, which the tool copies and never interprets |
| 4 | The checksum of all the above |

An object is:

| Bytes | Field |
|-|-|
| 8 | Its identity |
| 1 | Its kind, from 0: bed, chest, portal, pet, cart |
| 1 | 1 if a link follows, and otherwise 0 |
| 8 | The identity of the object that it links to |
| 4, 4 | The x and z of that object's chunk |
