#!/usr/bin/env python3
# Reads PNG files for the tests, which have nothing to decode one with. It answers two ports, a line
# of JSON at a time. Pictures, in poster/posters.tests, sends it a saved poster. Screenshots, in
# looks.tests, sends it a file's name, since a test's own disk is a fake.
import base64
import functools
import json
import struct
import sys
import zlib


def paeth(left, above, corner):
    guess = left + above - corner
    return min((left, above, corner), key=lambda value: abs(guess - value))


# Returns the rows of one of Chromium's PNG files, as lists of (red, green, blue), and alpha if
# the file has that.
@functools.cache
def rows_of(png):
    width, height, depth, kind = struct.unpack(">IIBB", png[16:26])
    assert depth == 8
    step = {2: 3, 6: 4}[kind]
    at, packed = 8, b""
    while at < len(png):
        size, tag = struct.unpack(">I4s", png[at : at + 8])
        if tag == b"IDAT":
            packed += png[at + 8 : at + 8 + size]
        at += size + 12

    data, stride = zlib.decompress(packed), width * step + 1
    rows, above = [], bytes(stride + step)
    for start in range(0, height * stride, stride):
        method, row = data[start], bytearray(step) + data[start + 1 : start + stride]
        for k in range(step, len(row)):
            left, up = row[k - step], above[k]
            guess = paeth(left, up, above[k - step]) if method == 4 else (0, left, up, (left + up) // 2)[method]
            row[k] = (row[k] + guess) % 256
        rows.append([row[k : k + step] for k in range(step, len(row), step)])
        above = row

    return rows


def pixels(name, x, y, width, height):
    with open(f"tmp/screenshots/{name}.png", "rb") as file:
        rows = rows_of(file.read())

    return [
        {"r": r, "g": g, "b": b, "a": 255}
        for row in rows[y : y + height]
        for r, g, b, *_ in row[x : x + width]
    ]


def decode(png):
    rows = rows_of(base64.b64decode(png))
    rgba = b"".join((pixel + b"\xff")[:4] for row in rows for pixel in row)
    return {"width": len(rows[0]), "height": len(rows), "rgba": base64.b64encode(rgba).decode()}


operations = {"Screenshots.pixels": pixels, "Pictures.decode": decode}

for line in sys.stdin:
    request = json.loads(line)
    answer = operations[request["op"]](*request["args"]) if "op" in request else None
    print(json.dumps({"ok": answer}), flush=True)
