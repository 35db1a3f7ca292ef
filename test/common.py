# What the scripts share: how to run the built program, and the image's layout, which is written
# from README.md's description alone.
import os
import struct
import subprocess
import zlib
from pathlib import Path


def command(*arguments):
    return [os.environ["PROGRAM"], *arguments]


# Captures standard output and standard error, unless the options send them elsewhere.
def run(*arguments, **options):
    options = {"stdout": subprocess.PIPE, "stderr": subprocess.PIPE, **options}
    return subprocess.run(command(*arguments), **options)


# Returns each sensor's segments, by its name.
def read_image(path):
    image = Path(path).read_bytes()
    assert image[:4] == b"FAN1"
    assert image[-4:] == struct.pack("<I", zlib.crc32(image[:-4]))
    tables, at = {}, 5
    for _ in range(image[4]):
        name = image[at + 1 : at + 1 + image[at]].decode()
        at += 1 + image[at]
        (count,) = struct.unpack_from("<H", image, at)
        tables[name] = list(struct.iter_unpack("<BBH", image[at + 2 : at + 2 + 4 * count]))
        at += 2 + 4 * count
    assert at == len(image) - 4
    return tables


# Takes pairs of a name and its segments, so that a name can repeat.
def write_image(path, tables):
    image = b"FAN1" + bytes([len(tables)])
    for name, segments in tables:
        image += bytes([len(name.encode())]) + name.encode() + struct.pack("<H", len(segments))
        image += b"".join(struct.pack("<BBH", *segment) for segment in segments)
    Path(path).write_bytes(image + struct.pack("<I", zlib.crc32(image)))
