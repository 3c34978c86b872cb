# Notes

## Open questions about the spec
- **What is "color error"?** The spec doesn't say. Here it's the squared distance in Oklab between a tile and the picture at its position, with each coordinate rounded to a thousandth. The total is the sum over the wall.
- **How many positions does a picture have?** Here, one for each pixel. The picture is never resized, so the artists scale it to the wall first.
- **Is a pinned tile part of the stock?** Here it is, so it counts toward the number of positions and isn't used anywhere else.

## Rules that must always hold
1. Every tile is used exactly once.
2. A stock that doesn't match the number of positions is refused.
3. Tiles pinned by the artists never move.
4. A refining swap is accepted only if it lowers the total color error.
5. The preview and the setting lists show the same wall, and each position is on exactly one list.
6. A run never overwrites anything, and never leaves part of a plan that could pass for a whole one.
