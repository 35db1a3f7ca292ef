#!/usr/bin/env python3
# Pipes input to the built program that's as large as it may be, and larger.
import os
import subprocess

from common import command, read_image, run

MAX_CURVES_SIZE = 4_194_304
COMPILE_STDIN = ("compile", "/dev/stdin", "-o", "piped.bin")
TOO_LARGE = b"fanimage: /dev/stdin: it's too large: a curves file may have 4 MiB (4,194,304 bytes)\n"


# Returns the exit code and the message of a run, which has to stop reading before the input ends.
def flood(arguments, byte, mebibytes):
    with subprocess.Popen(command(*arguments), stdin=subprocess.PIPE, stderr=subprocess.PIPE, bufsize=0) as process:
        try:
            for _ in range(mebibytes):
                process.stdin.write(byte * (1 << 20))
        except BrokenPipeError:
            message = process.stderr.read()
            return process.wait(), message
        raise AssertionError(f"{arguments[0]} read {mebibytes} MiB")


# Such as a whole disk, or a device that never ends.
def decode_stops_reading_what_cannot_be_an_image():
    message = b"fanimage: /dev/stdin: it's larger than any fan controller image\n"
    assert flood(("decode", "/dev/stdin"), b"\0", 64) == (1, message)


def compile_stops_reading_at_its_limit_whether_or_not_that_was_utf8():
    for byte in b"\0", b"\xff":
        assert flood(COMPILE_STDIN, byte, 6) == (1, TOO_LARGE)


def a_mistake_that_fills_the_file_has_a_short_message():
    for start, filler, end in (b"cpu: ", b"\1", b""), (b"cpu: 1=9 2=", b"0", b"8"), (b"minimum = ", b"9", b""):
        result = run(*COMPILE_STDIN, input=start.ljust(MAX_CURVES_SIZE - len(end), filler) + end)
        assert result.returncode == 1 and len(result.stderr) < 400 and result.stderr.endswith(b"...\n")


# A pipe doesn't say its size. Blank lines make the most work.
def the_limit_is_exact_for_a_pipe():
    largest = b"cpu: 0=99".rjust(MAX_CURVES_SIZE, b"\n")
    result = run(*COMPILE_STDIN, input=largest + b"\n")
    assert (result.returncode, result.stderr) == (1, TOO_LARGE)
    assert not os.path.exists("piped.bin")
    run(*COMPILE_STDIN, input=largest, check=True)
    assert read_image("piped.bin") == {"cpu": [(0, 99, 0)]}


decode_stops_reading_what_cannot_be_an_image()
compile_stops_reading_at_its_limit_whether_or_not_that_was_utf8()
a_mistake_that_fills_the_file_has_a_short_message()
the_limit_is_exact_for_a_pipe()
