# Notes

## Open questions
- Should `-o` also spare a curves file that starts with `FAN1`, as in `FAN1: 30=40 80=255`? That's
  an allowed name, and a common one for a fan header. Rule 16 takes such a file for a damaged image,
  so a slip after `-o` replaces it, unless it's also named as the curves.

## Rules that must always hold
1. The fan never slows down because a sensor got hotter, at any temperature from 0 to 255.
2. The fan's duty is within one step of the exact value of the highest curve, where a held sensor's
   curve counts as the minimum. A held sensor asks for exactly the minimum, and one whose curve is
   at 0 asks for 0. A percentage counts as exactly that share of 255, with no rounding.
3. A duty never goes past 255, where a byte would wrap around and stop the fan.
4. Decoding a written image gives back exactly the segments that were compiled.
5. No image is written unless it has passed the checks, and no build leaves part of one, wherever
   `-o` points.
6. An image is for the curves file that the user named. It has one table for each sensor there,
   under that sensor's name.
7. `decode` never succeeds on an image in which any sensor's duty falls or goes past 255, or in
   which two tables share a name. It always accepts one that `compile` wrote.
8. Every name in an image that `compile` writes starts with an ASCII letter or digit, and holds only
   those, plain spaces and `_ - . /`. No such name is refused for its characters.
9. A curves file that keeps to the rules always gives the same image, byte for byte, from one
   version to the next. A minimum of 0 gives the same image as none.
10. An image that's built with a minimum never asks for a duty above 0 and below it, whatever each
    sensor reads.
11. `decode --minimum` never succeeds on an image in which any sensor asks for such a duty. It
    always accepts one that `compile` wrote with that minimum.
12. At a point where it isn't held, a sensor asks for the nearest step, with halves up. So it asks
    for 0 at a point of 0%, and for 255 at a point of 100%.
13. A curve whose percentages are all whole steps gives the same table as that curve in steps.
14. A minimum that lies between two steps counts as the step above, in the file and in the option.
15. A line that mixes percentages and steps is refused, even for a bare 0.
16. `compile` never changes an existing file that has anything in it, unless it starts with `FAN1`.

## Other rules
- Each sensor has its own temperature and its own table, and each table is checked. So the rules
  above hold whether the sensors read alike or not.
- A curve that falls is refused, even where a higher one hides the dip. If the other sensor were
  cold, the fan would slow down as this one got hotter.
- A duty in an image is a byte, from 0 (off) to 255 (full), and a step is 1 of those 255.
- A message about points that fall, are out of order or mix the two forms gives each duty as it was
  written, with any leading zeros. A point that mixes the forms is reported for that, even if it
  also falls or is out of order.
- The 40 characters that a message quotes are Unicode code points, counted before hidden ones are
  spelled out, and the `...` goes after any closing quote. In a point that falls, is out of order or
  mixes the forms, the temperature's leading zeros are neither shown nor counted.
- A warning of a forgotten `%` gives the line's highest duty, without any leading zeros. A
  percentage of 0% is enough to turn the warnings on.
- A sensor's name is what comes before the colon, without the ASCII spaces around it. Two sensors
  can't share one, and upper and lower case differ.
- A refused name's message gives the first character at fault, by its code if it isn't visible
  ASCII, and what a name may hold, even if the name is also too long. If that character is the
  name's first, it also says that a comment starts with `#`.
- In a listing or a message, a name is put in quotes if it has an unprintable or default-ignorable
  character, a space at either end or two in a row, or if it starts with a quote. Each such
  character, quote and backslash is then written as its code: `"cpu\u{200b}"`. Names that only look
  alike, as with Cyrillic letters, the blank U+2800 or the two spellings of `café`, aren't quoted.
- A byte-order mark at the start of any line is ignored.
- A comment that goes on after a lone CR, any other Unicode line break or a byte-order mark is
  refused, since it could hide a sensor's line.
- A file with no curves is refused, even if it has a minimum. Only the first mistake in a file is
  reported.
- A line is the minimum's if what comes before its first `=` is `minimum`, in lower case. A second
  one is refused even if it agrees, or if the first is 0.
- A sensor may be named `minimum`. If its line has words but no `=`, as in `minimum: 51`, the
  message shows the right form of both kinds of line.
- Each point starts a segment, even if it's in line with its neighbors, unless it's among or below a
  sensor's held temperatures.
- A segment's slope aims at the next point's exact duty. If it would pass that point's step on the
  way, a level segment at that step starts where it would. That only happens on the way to a point
  between two steps, where there may be no one slope that keeps rules 1 and 2: `0=0% 225=4%`.
- A sensor that's held at one temperature is reported in the same words: `temperatures 36 to 36`.
- `compile` stops reading, writes nothing and exits with 1 once a file is larger than 4 MiB,
  whatever else is wrong with it.
- `compile` refuses to replace the curves file itself, with 2, even if it starts with `FAN1`.
- Nothing in /proc or /sys counts as an ordinary file, and no file is made in /dev, except in
  /dev/shm. An output that's refused for its kind gives 3, even if it leads to the curves file.
- `decode` prints nothing of a damaged image. If a whole image has a duty that falls or goes past
  255, it prints the listing, reports the first fault and exits with 1. An image doesn't hold its
  curves, so `decode` can't check how closely it follows them.
- If an image's duties have no fault but two of its tables share a name, byte for byte, `decode`
  prints the listing, reports the name of the first table that repeats an earlier one, and exits
  with 1.
- If an image has neither of those faults, `decode --minimum` reports the first table that asks for
  a duty above 0 and below the minimum, at the lowest temperature where it does.
- `--minimum` takes a duty as a point does, so `051` and `020%` are 51, and `+51` or `101%` is a
  wrong command line. If it's given twice, the last one counts, as with `--out`.
- `decode` stops reading, and exits with 1, once a file is larger than any image (326,919 bytes).
