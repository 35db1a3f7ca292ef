#!/usr/bin/env python3
# Plays the controller, from README.md's description alone, on images that the built program wrote.
# It also writes images of its own, some of them unsafe, for the built program to judge.
import math
import os
import random
from fractions import Fraction

from common import read_image, run, write_image


def duty(segments, temperature):
    start, base, slope = [segment for segment in segments if segment[0] <= temperature][-1]
    return base + ((slope * (temperature - start) + 128) >> 8)


def exact(points, temperature):
    if temperature <= points[0][0]:
        return points[0][1]
    for (left, low), (right, high) in zip(points, points[1:]):
        if temperature <= right:
            return low + Fraction((high - low) * (temperature - left), right - left)
    return points[-1][1]


def nearest(value):
    return math.floor(value + Fraction(1, 2))


def segments_between(points):
    segments = []
    for (left, low), (right, high) in zip(points, points[1:]):
        aimed = (left, nearest(low), max(nearest(Fraction(256 * (high - nearest(low)), right - left)), 0))
        past = [temperature for temperature in range(left, right) if duty([aimed], temperature) > nearest(high)]
        assert not (past and high == nearest(high))
        segments += [aimed] + [(temperature, nearest(high), 0) for temperature in past[:1]]
    return [*segments, (points[-1][0], nearest(points[-1][1]), 0)]


def expected_segments(points, held, minimum):
    if not held:
        return [(0, nearest(points[0][1]), 0)] * (points[0][0] > 0) + segments_between(points)
    segments = [(0, 0, 0)] * (held[0] > 0) + [(held[0], minimum, 0)]
    after = held[-1] + 1
    if after <= 255:
        later = [point for point in points if point[0] > after]
        segments += segments_between([(after, nearest(exact(points, after))), *later])
    return segments


def random_curve(size):
    return list(zip(sorted(random.sample(range(256), size)), sorted(random.choices(range(256), k=size))))


def random_percent_curve(size):
    return [(temperature, f"{steps * 101 // 256}%") for temperature, steps in random_curve(size)]


# A duty is written as a number of steps, or as a text such as "20%".
def in_steps(written):
    return Fraction(255 * int(written[:-1]), 100) if isinstance(written, str) else written


def write_curves(curves, minimum):
    with open("curves.txt", "w") as file:
        for name, points in curves.items():
            print(f"{name}:", *(f"{point[0]}={point[1]}" for point in points), file=file)
        if minimum is not None:
            print(f"minimum = {minimum}", file=file)


# The minimum's line is the file's last.
def expected_warnings(curves, minimum):
    highest = [points[-1][1] for points in curves.values()] + [minimum or 0]
    if not any(isinstance(written, str) for written in highest):
        return ""
    return "".join(
        f"fanimage: curves.txt:{number}: this line has no %, so {written} means {written} of 255\n"
        for number, written in enumerate(highest, 1)
        if written in range(1, 101)
    )


# What a sensor should do, for a curve as it's written and a minimum in steps.
class Sensor:
    def __init__(self, name, points, minimum):
        self.name, self.minimum = name, minimum
        self.points = [(temperature, in_steps(written)) for temperature, written in points]
        values = [exact(self.points, temperature) for temperature in range(256)]
        self.held = [temperature for temperature in range(256) if 0 < values[temperature] < minimum]
        self.wanted = [minimum if 0 < value < minimum else value for value in values]

    def held_line(self):
        if not self.held:
            return ""
        return f"fanimage: {self.name} is held at {self.minimum} for temperatures {self.held[0]} to {self.held[-1]}\n"


def check_segments(tables, sensors):
    assert list(tables) == [sensor.name for sensor in sensors]
    for segments, sensor in zip(tables.values(), sensors):
        assert segments == expected_segments(sensor.points, sensor.held, sensor.minimum), (sensor.points, sensor.minimum)
        for temperature, value in sensor.points:
            assert duty(segments, temperature) == (sensor.minimum if temperature in sensor.held else nearest(value))


# `duties` has a row for each temperature, with what each sensor asks for.
def check_duties(duties, sensors):
    previous = 0
    for temperature, row in enumerate(duties):
        fan = max(row)
        assert previous <= fan <= 255
        assert abs(fan - max(sensor.wanted[temperature] for sensor in sensors)) <= 1
        for asked, sensor in zip(row, sensors):
            assert abs(asked - sensor.wanted[temperature]) <= 1
            assert not 0 < asked < sensor.minimum
        previous = fan


# The rows below the heading, as lists of cells.
def listing(*options):
    lines = run("decode", "fan.bin", *options, check=True, text=True).stdout.splitlines()
    return [line.split() for line in lines[1:]]


def check_segment_listing(tables):
    assert [(row[0], int(row[1]), int(row[3]), int(row[4], 16)) for row in listing()] == [
        (name, *segment) for name, segments in tables.items() for segment in segments
    ]


def check_duty_listing(duties, minimum):
    assert [list(map(int, row)) for row in listing("--duties", "--minimum", str(minimum or 0))] == [
        [temperature, *row, max(row)] for temperature, row in enumerate(duties)
    ]


def try_curves(curves, minimum=None):
    sensors = [Sensor(name, points, math.ceil(in_steps(minimum or 0))) for name, points in curves.items()]
    messages = expected_warnings(curves, minimum) + "".join(sensor.held_line() for sensor in sensors)
    write_curves(curves, minimum)
    result = run("compile", "curves.txt", "-o", "fan.bin", check=True, text=True)
    assert (result.stdout, result.stderr) == ("", messages)

    tables = read_image("fan.bin")
    check_segments(tables, sensors)
    duties = [[duty(segments, temperature) for segments in tables.values()] for temperature in range(256)]
    check_duties(duties, sensors)
    check_segment_listing(tables)
    check_duty_listing(duties, minimum)


def first_fault(tables, minimum):
    for name, segments in tables.items():
        for temperature in range(256):
            if duty(segments, temperature) > 255:
                return f"the duty of {name} goes past 255 at temperature {temperature}"
            if temperature > 0 and duty(segments, temperature) < duty(segments, temperature - 1):
                return f"the duty of {name} falls at temperature {temperature}"
    for name, segments in tables.items():
        for temperature in range(256):
            asked = duty(segments, temperature)
            if 0 < asked < minimum:
                return f"the duty of {name} is {asked} at temperature {temperature}, which is below the minimum of {minimum}"
    return None


def random_segments():
    starts = [0, *sorted(random.sample(range(1, 256), random.randint(0, 2)))]
    bases = sorted(random.choices(range(256), k=len(starts)))
    return [(start, base, random.choice([0, 1, 100])) for start, base in zip(starts, bases)]


# Has decode judge an image that it didn't write, and returns whether that was safe.
def try_foreign(tables, minimum=0):
    write_image("foreign.bin", tables.items())
    fault = first_fault(tables, minimum)
    expected = (1, f"fanimage: foreign.bin: {fault}\n") if fault else (0, "")
    option = ["--minimum", str(minimum)] if minimum else []
    for flags in option, [*option, "--duties"]:
        result = run("decode", "foreign.bin", *flags, encoding="utf-8")
        assert (result.returncode, result.stderr) == expected, (tables, flags, result.stderr)
    return fault is None


random.seed(1)
for _ in range(40):
    sensors = range(random.randint(1, 4))
    try_curves({f"sensor{number}": random_curve(random.randint(1, 6)) for number in sensors})

# The largest image: the most sensors, with the longest names and a point at every temperature.
try_curves({f"{number:0255}": random_curve(256) for number in range(255)})

verdicts = {try_foreign({name: random_segments() for name in ["cpu", "gpu", "entrée"]}) for _ in range(60)}
assert verdicts == {True, False}

# The only fault is at the last temperature of the last sensor that an image can hold.
level = {f"sensor{number}": [(0, 9, 0)] for number in range(254)}
assert try_foreign({**level, "last": [(0, 9, 0), (255, 9, 0)]})
assert not try_foreign({**level, "last": [(0, 9, 0), (255, 8, 0)]})

# With a minimum. Half of these curves start at 0, so that the fan can stop.
for _ in range(60):
    curves = {f"sensor{number}": random_curve(random.randint(1, 6)) for number in range(8)}
    for points in list(curves.values())[::2]:
        points[0] = (points[0][0], 0)
    try_curves(curves, random.choice([0, 1, 255, *random.sample(range(256), 5)]))

# The largest image again, with every sensor held at temperature 1.
try_curves({f"{number:0255}": [(temperature, temperature) for temperature in range(256)] for number in range(255)}, 2)
assert os.path.getsize("fan.bin") == 326_919

verdicts = {try_foreign({name: random_segments() for name in ["cpu", "gpu"]}, random.randrange(256)) for _ in range(60)}
assert verdicts == {True, False}
assert try_foreign({**level, "last": [(0, 0, 0), (255, 9, 0)]}, 9)
assert not try_foreign({**level, "last": [(0, 0, 0), (255, 8, 0)]}, 9)

# In percent, beside a sensor in steps, with a minimum in either form or none.
for _ in range(30):
    curves = {f"sensor{number}": random_percent_curve(random.randint(1, 6)) for number in range(8)}
    for points in list(curves.values())[::2]:
        points[0] = (points[0][0], "0%")
    try_curves({**curves, "steps": random_curve(3)}, random.choice([None, random.randrange(256), f"{random.randint(0, 100)}%"]))

# Long lines are where rounding adds up. No one segment can follow the first of these.
lines = [(0, 4, 225), *((*sorted(random.sample(range(101), 2)), random.randint(200, 255)) for _ in range(254))]
for minimum in None, "2%":
    try_curves({f"line{number}": [(0, f"{low}%"), (end, f"{high}%")] for number, (low, high, end) in enumerate(lines)}, minimum)

# The largest image, in percent.
try_curves({f"{number:0255}": random_percent_curve(256) for number in range(255)})
assert os.path.getsize("fan.bin") == 326_919
