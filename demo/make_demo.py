#!/usr/bin/env python3
"""Writes a sample picture, stock and pins into a folder.

usage: make_demo.py FOLDER [WIDTH HEIGHT [LOTS]]

With as many lots as positions, every tile has its own measured color.
"""
import math
import pathlib
import random
import sys

GLAZES = [
    0x101828, 0x1C2F57, 0x2B4C8C, 0x27606E, 0x84847C, 0x4A2F5C, 0x8C4A72, 0x68587C,
    0xD9684A, 0xE8935C, 0xF0B848, 0xF5D9A0, 0xF4EFE4, 0x203C44, 0x506078, 0xC08A94,
]
SKY = [(24, 36, 88), (88, 60, 128), (200, 88, 100), (248, 152, 72), (255, 214, 130)]
HORIZON = 0.6
SUN = (0.64, 0.42)


def mix(first, second, amount):
    return [a + (b - a) * amount for a, b in zip(first, second)]


def sky(x, y, aspect):
    distance = math.hypot((x - SUN[0]) * aspect, y - SUN[1])
    if distance < 0.11:
        return (255, 248, 220)
    if y > 0.66 - 0.3 * math.exp(-(((x - 0.13) / 0.2) ** 2)) + 0.015 * math.sin(x * 40):
        return (30, 52, 52)
    band = y / HORIZON * 3.99
    return mix(mix(SKY[int(band)], SKY[int(band) + 1], band % 1), SKY[4], math.exp(-distance * 6))


def sunset(x, y, aspect):
    """The color at a point of a sunset over the sea, with a boat. x and y run from 0 to 1."""
    if 0.8 < y < 0.85 and abs(x - 0.36) < 0.09 - (y - 0.8) * 0.6:
        return (20, 16, 20)
    if 0.46 < y < 0.785 and -0.2 < (x - 0.35) / (y - 0.46) < 0.28:
        return (240, 234, 224)
    if y < HORIZON:
        return sky(x, y, aspect)
    depth = (y - HORIZON) / (1 - HORIZON)
    ripple = 0.04 * depth * math.sin(y * 150 + math.sin(x * 25))
    reflection = sky(x + ripple, HORIZON * 0.999 * (1 - depth) ** 0.7, aspect)
    return mix(reflection, (16, 70, 110), 0.3 + 0.5 * depth)


def write_picture(path, width, height):
    # A large picture repeats its pixels, since Python is slow to paint them.
    step = max(1, width // 1000)
    with open(path, "wb") as file:
        file.write(b"P6 %d %d 255\n" % (width, height))
        for y in range(height):
            if y % step == 0:
                columns = range(0, width, step)
                colors = (sunset(x / width, y / height, width / height) for x in columns)
                line = b"".join(bytes(map(int, color)) * step for color in colors)
            file.write(line[: width * 3])


def write_stock(path, tiles, lots):
    """Each lot is one of the glazes, fired a little differently. t1 is a lot of white tiles."""
    draw = random.Random(1).getrandbits
    darkest = [
        int.from_bytes(bytes(min(max(c - 16, 0), 224) for c in glaze.to_bytes(3, "big")), "big")
        for glaze in GLAZES
    ]
    with open(path, "w") as file:
        file.write("tile,color,count\n")
        for lot in range(lots):
            color = darkest[lot % len(darkest)] + (draw(24) & 0x1F1F1F) if lot else 0xFFFFFF
            file.write(f"t{lot + 1},#{color:06x},{tiles // lots + (lot < tiles % lots)}\n")


def write_pins(path, width, height, available):
    """Pins white tiles as stars, in the top of the sky."""
    draw = random.Random(2).randint
    stars = {(draw(1, (height + 5) // 6), draw(1, width)) for _ in range(min(available, 14))}
    lines = "".join(f"{row},{column},t1\n" for row, column in sorted(stars))
    path.write_text("row,column,tile\n" + lines)


def main(folder, width=150, height=100, lots=600):
    folder.mkdir(parents=True, exist_ok=True)
    write_picture(folder / "sunset.ppm", width, height)
    write_stock(folder / "stock.csv", width * height, lots)
    write_pins(folder / "pins.csv", width, height, width * height // lots)


if __name__ == "__main__":
    if len(sys.argv) not in (2, 4, 5):
        sys.exit(__doc__)
    main(pathlib.Path(sys.argv[1]), *map(int, sys.argv[2:]))
