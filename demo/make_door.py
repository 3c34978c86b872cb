#!/usr/bin/env python3
"""Writes a drawing of a wall with a door and a window, its stock and a picture into a folder.

usage: make_door.py FOLDER [WIDTH HEIGHT [LOTS]]

The picture is 800x600, whatever the wall's size.
"""
import math
import pathlib
import sys

from make_demo import write_picture, write_stock

WHITE, BLACK = b"\xff\xff\xff", b"\0\0\0"


def half_chord(radius, distance):
    return math.sqrt(max(radius**2 - distance**2, 0))


def draw_row(row, width, height):
    """The door is arched, and the window is round. Sizes are shares of the shorter side."""
    unit, y = min(width, height), row + 0.5
    door = half_chord(0.12 * unit, max(height - 0.3 * unit - y, 0))
    window = half_chord(0.09 * unit, y - 0.25 * height)
    cells = [WHITE] * width
    for center, reach in [(0.82 * width, door), (0.25 * width, window)]:
        left, right = round(center - reach), round(center + reach)
        cells[left:right] = [BLACK] * (right - left)
    return cells


def main(folder, width=150, height=100, lots=600):
    folder.mkdir(parents=True, exist_ok=True)
    positions = 0
    with open(folder / "wall.ppm", "wb") as file:
        file.write(b"P6 %d %d 255\n" % (width, height))
        for row in range(height):
            cells = draw_row(row, width, height)
            positions += cells.count(WHITE)
            file.write(b"".join(cells))
    write_stock(folder / "stock.csv", positions, min(lots, positions))
    write_picture(folder / "sunset.ppm", 800, 600)


if __name__ == "__main__":
    if len(sys.argv) not in (2, 4, 5):
        sys.exit(__doc__)
    main(pathlib.Path(sys.argv[1]), *map(int, sys.argv[2:]))
