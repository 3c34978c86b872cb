# Notes

## Open questions about the spec
None.

## Rules that must always hold
1. Every tile is used exactly once. Every position gets exactly one, and no opening gets any.
2. A stock that doesn't match the number of positions is refused.
3. Tiles pinned by the artists never move, even by `--swap`.
4. A pin whose color disagrees with the stock is never accepted.
5. A refining swap is accepted only if it lowers the total color error. A swap by hand is no part of refining, and may raise it.
6. Within the limits on colors that README.md gives, no other arrangement of the same stock, with the same pins, has a lower error than the planned wall, even with `--rounds 0`.
7. Walls of millions of tiles take about as long on either side of those limits.
8. Every position that no swap by hand names has the tile that it would have without `--swap`.
9. The preview, the setting lists and the last error that's printed are all of the same wall, and each position is on exactly one list.
10. A run never overwrites anything, and never leaves part of a plan that could pass for a whole one.
11. The program writes only to OUT, and isn't given more access to make saving faster.
12. Just the blank rows of a stock or a pins file are skipped. Adding them anywhere, in a file of any size, never changes the plan, and a row that has anything in it is never skipped, even if that's in a column that's ignored.
13. The picture's colors under openings, or in the part that's cut off, never change the plan or the printed errors. A pixel that's partly under a position counts for that part.
14. An all-white drawing of the picture's size gives the same files as no drawing.

## Other rules

### CSV files
- A CSV file is UTF-8, separated by commas, with each row on one line of at most 1 MiB. Headers may be in any order or case. A column that's read can't be there twice, other columns are ignored, and cells are trimmed of ASCII whitespace, so a no-break space stays.
- A space outside a cell's quotes, a line break in a cell and a lone CR outside quotes are refused, with the line's number, even in a row that has nothing else. A byte-order mark is only dropped at the very start of a file.
- A row is blank if every cell is empty once trimmed, however many cells it has (even past 1 MiB), and whether or not they're quoted. A blank row may be above the header, and counts in line numbers. A file of only blank rows is refused as empty.

### The stock and pins
- A tile's name can't be empty, have a control character or be listed twice.
- A count is from 0 to 4,294,967,295. A color's `#` may be left out, in the stock or in a pin.
- If a stock with no `count` column has too few or too many tiles, the message ends with `; the stock has no column "count", so each row is one tile`. If it matches the wall, there's no warning.
- With `--wall`, the refusal of a stock that doesn't match says "wall" in place of "picture", even if the drawing has no opening.
- A pinned tile is part of the stock, so it counts toward the number of positions and isn't used anywhere else.
- A pin is refused if it's off the wall or names an unknown tile. The same pin twice counts once.
- A pin's color is compared as red, green and blue, not in Oklab. It's checked even if the pin is a repeat. The refusal quotes it as it was written.

### Pictures and drawings
- A picture, a wall or a panel has at most 2,147,483,647 pixels or cells, openings included.
- The colors of a picture or a drawing are first rounded to eight bits a channel.
- A PPM file is refused if a comment comes directly after the maximum value.
- The picture has to be opaque even under openings and where it's cut off.
- A drawing's refusal names the first cell, row by row, that isn't opaque white or opaque black.

### Matching
- The total color error is the sum, over the positions, of the squared distance in Oklab between the tile and the picture, with each coordinate rounded to a thousandth. Colors that round alike are the ones that the error can't tell apart.
- The same inputs give the same plan, on any number of cores.
- Even beyond the limits on colors, the tiles that fall where the picture is one flat color are scattered, not banded. That includes lots of one color.

### Options
- A repeated `--panel` or `--rounds` takes its last value.
- A swap by hand that changes nothing, because it names one position twice or two tiles of one lot, is accepted and counted even at a pin, and the pin stays where it is.
- A swap's numbers may have leading zeros and any number of digits, so a huge one is off the wall and not a wrong option.
- Only one swap is refused: the first that names an opening or a cell off the wall, or else the first that would move a pinned tile. If it names both an opening and a cell off the wall, the message is about the opening.

### The saved plan
- Panels are laid from the top left, so those at the right and bottom edges may be smaller. One with no position isn't counted in the summary.
- OUT can't be `.` or a link, and the folder that holds it has to exist. A run that's interrupted while saving leaves .partial-tree-of-OUT beside it, until the next run into OUT.
- The preview enlarges a small wall toward 1,600 pixels, at up to 24 for a tile, and shows grout from 8 up. It isn't compressed. It has an alpha channel only if the wall has an opening, whose whole cell is then transparent black.
