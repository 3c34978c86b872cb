"""Checks a saved plan against its inputs, with none of the program's code."""
import collections
import csv
import pathlib
import struct
import zlib


def read_preview(path, pixel_size):
    """Returns the width, the height and the rows of an unfiltered RGB or RGBA PNG file."""
    data = pathlib.Path(path).read_bytes()
    assert data[:8] == b"\x89PNG\r\n\x1a\n"
    at, chunks = 8, []
    while at < len(data):
        (size,) = struct.unpack_from(">I", data, at)
        chunk = data[at + 4 : at + 8 + size]
        assert struct.unpack_from(">I", data, at + 8 + size) == (zlib.crc32(chunk),)
        chunks.append((chunk[:4], chunk[4:]))
        at += 12 + size
    assert chunks[0][0] == b"IHDR" and chunks[-1] == (b"IEND", b"")
    width, height, *kind = struct.unpack(">IIBBBBB", chunks[0][1])
    assert kind == [8, {3: 2, 4: 6}[pixel_size], 0, 0, 0]
    lines = zlib.decompress(b"".join(body for name, body in chunks if name == b"IDAT"))
    stride = 1 + pixel_size * width
    assert len(lines) == stride * height and not any(lines[::stride])
    return width, height, [lines[y * stride + 1 : (y + 1) * stride] for y in range(height)]


def read_rows(path):
    with open(path, newline="", encoding="utf-8") as file:
        yield from csv.DictReader(file)


def check_plan(folder, stock_path, width, height, pins_path=None, drawing_path=None):
    is_position = b"\xff" * (width * height)
    if drawing_path:
        is_position = pathlib.Path(drawing_path).read_bytes()[-3 * width * height :: 3]
    pixel_size = 3 if all(is_position) else 4
    preview_width, preview_height, lines = read_preview(f"{folder}/preview.png", pixel_size)
    side = preview_width // width  # of each cell, in pixels
    assert (preview_width, preview_height) == (width * side, height * side)
    if pixel_size == 4:
        for row in range(height):
            drawn = is_position[row * width : (row + 1) * width]
            alphas = bytes(a for a in drawn for _ in range(side))
            assert all(line[3::4] == alphas for line in lines[row * side : (row + 1) * side]), row

    colors, counts = {}, {}
    for lot in read_rows(stock_path):
        colors[lot["tile"]] = lot["color"]
        counts[lot["tile"]] = int(lot.get("count", 1))

    pin_rows = read_rows(pins_path) if pins_path else []
    pins = {(pin["row"], pin["column"]): pin["tile"] for pin in pin_rows}
    wall = [None] * (width * height)
    for path in pathlib.Path(folder, "panels").iterdir():
        assert any(read_rows(path)), f"{path} lists nothing"
        for line in read_rows(path):
            row, column = int(line["row"]) - 1, int(line["column"]) - 1
            assert 0 <= row < height and 0 <= column < width, line
            assert wall[row * width + column] is None, f"listed twice: {line}"
            wall[row * width + column] = line["tile"]
            start = column * side * pixel_size
            shown = lines[row * side][start : start + 3]
            assert line["color"] == colors[line["tile"]] == "#" + shown.hex(), line
            pin = pins.get((line["row"], line["column"]))
            assert pin == (line["tile"] if line["pinned"] == "yes" else None), line

    assert [tile is not None for tile in wall] == [drawn != 0 for drawn in is_position]
    laid = collections.Counter(tile for tile in wall if tile is not None)
    assert laid == collections.Counter(counts), "these aren't the stock"
