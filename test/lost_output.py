#!/usr/bin/env python3
# Sends what the built program prints to closed pipes and full disks.
import os
import subprocess

from common import command, run, write_image

reader, closed_pipe = os.pipe()
os.close(reader)
full_disks = [os.open("/dev/full", os.O_WRONLY)] if os.access("/dev/full", os.W_OK) else []
level = [(0, 9, 0)]
falling = [(0, 9, 0), (60, 8, 0)]


def lost_warnings_fail_no_build_and_a_lost_listing_hides_no_stall(lost):
    curves = b"minimum = 51\ncpu: 0=9\ngpu: 0=9%"
    result = run("compile", "/dev/stdin", "-o", "held.bin", input=curves, stderr=lost)
    assert (result.returncode, result.stdout) == (0, b"")
    result = run("decode", "held.bin", "--minimum", "52", stdout=lost)
    assert result.returncode == 1
    assert result.stderr == b"fanimage: held.bin: the duty of cpu is 51 at temperature 0, which is below the minimum of 52\n"
    os.remove("held.bin")


# As with head. The listing is 19 MB.
def a_reviewer_who_stops_reading_is_still_told_of_a_fault():
    full = [(f"{number:0255}", [(start, 9, 0) for start in range(256)]) for number in range(254)]
    for last, expected in [
        (("last", falling), (1, b"fanimage: long.bin: the duty of last falls at temperature 60\n")),
        (full[0], (1, b"fanimage: long.bin: " + b"0" * 255 + b" has more than one table\n")),
        (("last", level), (141, b"")),
    ]:
        write_image("long.bin", [*full, last])
        with subprocess.Popen(command("decode", "long.bin"), stdout=subprocess.PIPE, stderr=subprocess.PIPE) as decode:
            assert decode.stdout.readline().startswith(b"sensor")
            decode.stdout.close()
            message = decode.stderr.read()
            assert (decode.wait(), message) == expected, (decode.returncode, message)


def a_full_disk_hides_no_fault(disk):
    for tables, fault in [
        ([("cpu", falling)], b"the duty of cpu falls at temperature 60"),
        ([("cpu", level)] * 2, b"cpu has more than one table"),
    ]:
        write_image("faulty.bin", tables)
        result = run("decode", "faulty.bin", stdout=disk)
        assert (result.returncode, result.stderr) == (1, b"fanimage: faulty.bin: " + fault + b"\n")


def a_full_disk_is_reported_if_the_image_is_good(disk):
    write_image("good.bin", [("cpu", level)])
    result = run("decode", "good.bin", stdout=disk)
    assert result.returncode == 3 and b"the output is incomplete" in result.stderr


for lost in closed_pipe, *full_disks:
    lost_warnings_fail_no_build_and_a_lost_listing_hides_no_stall(lost)
a_reviewer_who_stops_reading_is_still_told_of_a_fault()
for disk in full_disks:
    a_full_disk_hides_no_fault(disk)
    a_full_disk_is_reported_if_the_image_is_good(disk)
