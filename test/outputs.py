#!/usr/bin/env python3
# Points the built program's -o at real devices, pipes and links, which a simulated disk lacks.
import os
import resource
import select
import subprocess
from pathlib import Path

Path("held.txt").write_text("minimum = 51\ncpu: 10=40 80=255\n")
points = " ".join(f"{degrees}={degrees}" for degrees in range(256))
Path("large.txt").write_text("".join(f"s{number}: {points}\n" for number in range(20)))


def build(out, curves="held.txt", **options):
    command = [os.environ["PROGRAM"], "compile", curves, "-o", out]
    options = {"stdin": subprocess.DEVNULL, "stderr": subprocess.DEVNULL, **options}
    return subprocess.run(command, timeout=30, **options).returncode


# What has been written to a pipe or a terminal so far.
def received(reader, writer):
    os.write(writer, b"<end>")
    data = b""
    while not data.endswith(b"<end>"):
        assert select.select([reader], [], [], 30)[0]
        data += os.read(reader, 1 << 16)
    return data[: -len(b"<end>")]


def limit_file_size():
    resource.setrlimit(resource.RLIMIT_FSIZE, (8192, 8192))


# A terminal would turn each byte 10 into 13 and 10.
screen, terminal = os.openpty()
assert build(os.ttyname(terminal)) == 3
assert received(screen, terminal) == b""

# The lines about held sensors would land in the image.
with open("both.bin", "wb") as file:
    assert build("/dev/stdout", stdout=file, stderr=file) == 3
assert b"FAN1" not in Path("both.bin").read_bytes()

# A write that fails would leave part of one.
with open("part.bin", "wb") as file:
    assert build("/dev/stdout", "large.txt", stdout=file, preexec_fn=limit_file_size) == 3
assert Path("part.bin").read_bytes() == b""
