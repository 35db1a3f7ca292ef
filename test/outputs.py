#!/usr/bin/env python3
# Points the built program's -o at real files, links, devices and pipes.
import os
import resource
import select
import subprocess
from pathlib import Path

from common import run

Path("held.txt").write_text("minimum = 51\ncpu: 10=40 80=255\n")
points = " ".join(f"{degrees}={degrees}" for degrees in range(256))
Path("large.txt").write_text("".join(f"s{number}: {points}\n" for number in range(20)))


def build(out, curves="held.txt", **options):
    options = {"stdin": subprocess.DEVNULL, "stderr": subprocess.DEVNULL, **options}
    return run("compile", curves, "-o", out, timeout=30, **options).returncode


# What has been written to a pipe or a terminal so far.
def received(reader, writer):
    os.write(writer, b"<end>")
    data = b""
    while not data.endswith(b"<end>"):
        assert select.select([reader], [], [], 30)[0]
        data += os.read(reader, 1 << 16)
    return data[: -len(b"<end>")]


def limit_file_size():
    resource.setrlimit(resource.RLIMIT_FSIZE, (8192, 8192))


# The option has two names.
assert build("short.bin") == 0 and run("compile", "held.txt", "--out", "long.bin").returncode == 0
assert Path("short.bin").read_bytes() == Path("long.bin").read_bytes()

# Curves that are refused leave no file.
Path("falling.txt").write_text("cpu: 30=40 50=39\n")
assert build("falling.bin", "falling.txt") == 1 and not os.path.lexists("falling.bin")

# The curves file isn't replaced under another name.
text = Path("held.txt").read_bytes()
os.symlink("held.txt", "link.txt")
os.link("held.txt", "hard.txt")
for out in "link.txt", "hard.txt":
    assert build(out) == 2, out
    assert Path("held.txt").read_bytes() == Path(out).read_bytes() == text, out

# A pipe hides where the curves came from, and a link counts as what it leads to.
Path("other.txt").write_bytes(text)
assert run("compile", "/dev/stdin", "-o", "other.txt", input=text).returncode == 2
os.symlink("other.txt", "other.bin")
result = run("compile", "held.txt", "-o", "other.bin")
assert result.returncode == 2 and b"other.bin: it isn't a fan controller image" in result.stderr
assert Path("other.txt").read_bytes() == text

# A damaged image is rebuilt through a link, which stays one.
Path("other.txt").write_bytes(b"FAN1 cut short")
assert build("other.bin") == 0 and os.path.islink("other.bin")
assert Path("other.txt").read_bytes() == Path("short.bin").read_bytes()

# A terminal would turn each byte 10 into 13 and 10.
screen, terminal = os.openpty()
assert build(os.ttyname(terminal)) == 3
assert received(screen, terminal) == b""

# The lines about held sensors would land in the image.
with open("both.bin", "wb") as file:
    assert build("/dev/stdout", stdout=file, stderr=file) == 3
assert b"FAN1" not in Path("both.bin").read_bytes()

# A write that fails would leave part of one.
with open("part.bin", "wb") as file:
    assert build("/dev/stdout", "large.txt", stdout=file, preexec_fn=limit_file_size) == 3
assert Path("part.bin").read_bytes() == b""

# However a descriptor is named and wherever it leads, it's refused, and gets nothing of the image.
os.symlink("/dev", "devices")
reader, pipe = os.pipe()
for number, stream in enumerate(["stdin", "stdout", "stderr"]):
    os.symlink(f"/dev/{stream}", stream)
    names = [f"/dev/{stream}", f"//dev/./{stream}", f"/dev/fd/{number}", f"/proc/self/fd/{number}"]
    for out in *names, stream, f"devices/{stream}":
        assert build(out, **{stream: subprocess.DEVNULL}) == 3, out
        for ends in (reader, pipe), (screen, terminal):
            assert build(out, **{stream: ends[1]}) == 3, out
            assert b"FAN1" not in received(*ends), out

        # The last of these is the curves file itself.
        for before in b"", b"FAN1 cut short", b"notes", b"cpu: 0=9":
            Path("behind").write_bytes(before)
            with open("behind", "ab") as file:
                curves = "behind" if before.startswith(b"cpu") else "held.txt"
                assert build(out, curves, **{stream: file}) == 3, (out, before)
            after = Path("behind").read_bytes()
            assert after == before or stream == "stderr", (out, before)
            assert after.startswith(before) and b"FAN1" not in after[len(before) :], (out, before)

# So is whatever else isn't an ordinary file, even if the system lists it as one. Links are too.
os.mkfifo("fifo")
os.mkdir("folder")
others = ["fifo", "folder", os.ttyname(terminal), "/dev/zero", "/proc/version", "/sys/kernel/fscaps"]
for number, out in enumerate(filter(os.path.exists, others)):
    os.symlink(out, f"link{number}")
    assert (build(out), build(f"link{number}")) == (3, 3), out
assert received(screen, terminal) == b""

# The null device takes an image under any name.
os.symlink("/dev/null", "null")
os.symlink("null", "null_again")
for out in "/dev/null", "//dev/null", "null", "null_again":
    assert build(out, stdout=subprocess.DEVNULL) == 0, out
assert os.path.islink("null")

# So does an ordinary file, even one that standard output also leads to, or a link to a free name.
os.symlink("folder/new.bin", "new.bin")
with open("fan.bin", "wb") as file:
    assert (build("fan.bin", stdout=file, stderr=file), build("new.bin")) == (0, 0)
image = Path("fan.bin").read_bytes()
assert len(image) == 27 and Path("folder/new.bin").read_bytes() == image

# A write that fails leaves the old image or none, and no other file.
for out in "folder/new.bin", "folder/newer.bin":
    assert build(out, "large.txt", preexec_fn=limit_file_size) == 3
assert os.listdir("folder") == ["new.bin"] and Path("folder/new.bin").read_bytes() == image
