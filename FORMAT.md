# The world's files
Numbers are big-endian, and unsigned apart from coordinates, which are two's complement. Checksums are zlib's CRC-32.

## A chunk's record
| Bytes | Field |
|-|-|
| 4, 4 | The chunk's x and z |
| 1 | Its biome, from 0: ocean, beach, plains, forest, desert, mountains, snow |
| 4 | The seconds that players have spent in it |
| 4 | The number of changes that players have made to it |
| 8 | The number of objects |
| 10 or 26 each | The objects |
| the rest | Terrain, which the tool copies and never interprets |
| 4 | The checksum of all the above |

An object is:

| Bytes | Field |
|-|-|
| 8 | Its identity |
| 1 | Its kind, from 0: bed, chest, portal, pet, cart |
| 1 | 1 if a link follows, and otherwise 0 |
| 8 | The identity of the object that it links to |
| 4, 4 | The x and z of that object's chunk |
