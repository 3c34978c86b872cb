# Notes

## Open questions about the spec
None.

## Rules that must always hold
1. Every tile is used exactly once. Every position gets exactly one, and no opening gets any.
2. A stock that doesn't match the number of positions is refused.
3. Tiles pinned by the artists never move, even by `--swap`.
4. A pin whose color disagrees with the stock is never accepted.
5. A refining swap is accepted only if it lowers the total color error. A swap by hand is no part of refining, and may raise it.
6. Within the limits on colors that README.md gives, no other arrangement of the same stock, with the same pins, has a lower error than the planned wall, even with `--rounds 0`.
7. Walls of millions of tiles take about as long on either side of those limits.
8. Every position that no swap by hand names has the tile that it would have without `--swap`.
9. The preview, the setting lists and the last error that's printed are all of the same wall, and each position is on exactly one list.
10. A run never overwrites anything, and never leaves part of a plan that could pass for a whole one.
11. The program writes only to OUT, and isn't given more access to make saving faster.
12. Just the blank rows of a stock or a pins file are skipped. Adding them anywhere, in a file of any size, never changes the plan, and a row that has anything in it is never skipped, even if that's in a column that's ignored.
13. The picture's colors under openings, or in the part that's cut off, never change the plan or the printed errors. A pixel that's partly under a position counts for that part.
14. An all-white drawing of the picture's size gives the same files as no drawing.

## Other rules
- Color error is the squared distance in Oklab between a tile and the picture at its position, with each coordinate rounded to a thousandth. The total is the sum over the positions, so openings don't count. Colors that round alike count as one toward the limits.
- Without `--wall`, a picture has one position for each pixel, and is never resized.
- With `--wall`, a cell's color is the exact mean of the eight-bit red, green and blue under it, weighted by area, with halves rounded up. The picture is centered exactly, even if that splits pixels. It has to be opaque even under openings and where it's cut off.
- A drawing's colors are rounded to eight bits, as a picture's are, before they're judged. A cell that isn't opaque counts as another color, so the refusal names the first cell, row by row, that isn't opaque white or opaque black. A drawing with no position is refused.
- With `--wall`, the refusal of a stock that doesn't match says "wall" in place of "picture", even if the drawing has no opening.
- A pinned tile is part of the stock, so it counts toward the number of positions and isn't used anywhere else.
- The same inputs give the same plan, on any number of cores.
- Where the picture is one flat color, the tiles that fall there are scattered, not banded, even if they're lots of one color.
- A CSV file is UTF-8, separated by commas, with each row on one line of at most 1 MiB. Headers may be in any order or case. A column that's read can't be there twice, other columns are ignored, and cells are trimmed of ASCII whitespace, so a no-break space stays.
- A space outside a cell's quotes, a line break in a cell and a lone CR outside quotes are refused, with the line's number, even in a row that has nothing else. A byte-order mark is only dropped at the very start of a file.
- A row is blank if every cell is empty once trimmed, however many cells it has (even past 1 MiB), and whether or not they're quoted. A blank row is skipped wherever it is, also above the header, but counts in line numbers. A file of only blank rows is refused as empty.
- A tile's name can't be empty, have a control character or be listed twice. Lists give it as written, even if a spreadsheet would take it for a formula or a number, since a list has to work as a pins file.
- A count is from 0 to 4,294,967,295, and a picture, a wall or a panel has at most 2,147,483,647 pixels or cells, openings included, since both are kept in 32 bits.
- If a stock with no `count` column has too few or too many tiles, the message ends with `; the stock has no column "count", so each row is one tile`. If it matches the wall, there's no warning.
- A pin is refused if it's off the wall, is on an opening, names an unknown tile, needs more of a tile than the stock has, or disagrees with another pin. The same pin twice counts once.
- A pin's color is read as the stock's is, so its `#` may be left out, and it's compared as red, green and blue, not in Oklab. It's checked even if the pin is a repeat. The refusal quotes it as it was written.
- A repeated `--panel` or `--rounds` takes its last value.
- A swap by hand that would put another tile at a pin is refused with exit code 1, even if a later swap would put it back. One that changes nothing, because it names one position twice or two tiles of one lot, is accepted and counted, and the pin stays where it is.
- A swap's numbers may have leading zeros and any number of digits, so a huge one is off the wall and not a wrong option.
- Only one swap is refused: the first that names an opening or a cell off the wall, or else the first that would move a pinned tile. If it names both an opening and a cell off the wall, the message is about the opening.
- A picture's colors are taken to be sRGB, and are rounded to eight bits a channel. A PNG file's profile, gamma and orientation tag are ignored.
- A PPM file is refused if a comment comes directly after the maximum value.
- Panels are laid from the top left, so those at the right and bottom edges may be smaller. One with no position gets no list and isn't counted in the summary, but still counts in the others' names.
- OUT may also be an empty folder, but not `.`. That folder is replaced, so it may lose its permissions. A link won't do, and the folder that holds it has to exist. A run that's interrupted while saving leaves .partial-tree-of-OUT beside it, until the next run into OUT.
- The preview enlarges a small wall toward 1,600 pixels, at up to 24 for a tile, and shows grout from 8 up. It isn't compressed. It has an alpha channel only if the wall has an opening, whose whole cell is then transparent black.
