# Notes

## Open questions
- Should `-o` also refuse a name in /dev that's spelled another way, as in `/dev/shm/../fan.bin` or
  through a link to the folder? Today a user who may write to /dev gets an ordinary file there, with
  exit code 0.

## Rules that must always hold
The first four hold for every image that `compile` writes, whatever each sensor reads from 0 to 255.

1. The fan never slows down because a sensor got hotter, and no duty goes past 255, where a byte
   would wrap around and stop the fan.
2. The fan's duty is within one step of the exact value of the highest curve, where a held sensor's
   curve counts as the minimum.
3. No sensor asks for a duty above 0 and below the minimum. A held sensor asks for exactly the
   minimum, and one whose curve is at 0 asks for 0.
4. At a point where it isn't held, a sensor asks for the nearest step, with halves up. So it asks
   for 0 at a point of 0%, and for 255 at a point of 100%.
5. A percentage counts as exactly that share of 255, so a curve whose percentages are all whole
   steps gives the same table as that curve in steps. Only a minimum is rounded: in the file and in
   the option, one that lies between two steps counts as the step above.
6. A line that mixes percentages and steps is refused, even for a bare 0.
7. An image is for the curves file that the user named. It has one table for each sensor there,
   under that sensor's name, and decodes to exactly the segments that were compiled.
8. Every name in an image that `compile` writes starts with an ASCII letter or digit, and holds only
   those, plain spaces and `_ - . /`. No such name is refused for its characters.
9. A curves file that keeps to the rules gives the same image, byte for byte, in every version. A
   minimum of 0 gives the same image as none.
10. No image is written unless it has passed the checks, and no build leaves part of one, wherever
    `-o` points.
11. `compile` never changes an existing file that has anything in it, unless it starts with `FAN1`,
    and never replaces the file that it read its curves from.
12. `decode` never succeeds on an image in which a sensor's duty falls, goes past 255 or is above 0
    and below `--minimum`, or in which two tables share a name. It always accepts one that `compile`
    wrote, with no `--minimum` or with the one that the image was built for.

## Other rules
### Reading a curves file
- A byte-order mark at the start of any line is ignored. A comment that goes on after one, or after
  a lone CR or any other Unicode line break, is refused.
- A sensor's name is what comes before the colon, without the ASCII spaces around it. Upper and
  lower case differ.
- A line is the minimum's if what comes before its first `=` is `minimum`, in lower case, so a
  sensor may have that name too. A second such line is refused even if it agrees, or if the first
  is 0.
- A file with no curves is refused, even if it has a minimum.
- A duty is written in the same way in a point, on the minimum's line and after `--minimum`: `051`
  and `020%` are 51, and `+51` and `101%` are refused. After `--minimum`, that's a wrong command
  line.

### Segments
- Each point starts a segment, even if it's in line with its neighbors, unless it's among or below a
  sensor's held temperatures.
- A segment's slope aims at the next point's exact duty. If it would pass that point's step on the
  way, a level segment at that step starts where it would. That only happens on the way to a point
  between two steps, where there may be no one slope that keeps rules 1 and 2: `0=0% 225=4%`.

### The command line
- If `--minimum` or `--out` is given twice, the last one counts.
- Nothing in /proc or /sys counts as an ordinary file, and no file is made for a path that starts
  with /dev, except in /dev/shm.

### Which fault is reported
- `compile` reports only the first of these:
  1. The curves file is larger than 4 MiB, with exit code 1. It stops reading there.
  2. The file has a mistake, and then the first one. A point that mixes percentages and steps is
     reported for that, even if it also falls or is out of order.
  3. The output is refused for its kind, with 3, even if it leads to the curves file.
  4. The output is the curves file, with 2.
  5. The output is some other file that isn't an image.
- `decode` reports only the first of these, and exits with 1. It prints nothing for the first two,
  and prints the listing before any other.
  1. The file is larger than any image (326,919 bytes). It stops reading there.
  2. The image is damaged.
  3. A duty falls or goes past 255. It names the first such table, at its lowest such temperature.
  4. Two tables share a name. It names the first table that repeats an earlier one.
  5. A duty is above 0 and below `--minimum`. It names the first such table, at its lowest such
     temperature.

### What listings and messages say
- A name is put in quotes if it has an unprintable or default-ignorable character, a space at either
  end or two in a row, or if it starts with a quote. Each such character, quote and backslash is
  then written as its code: `"cpu\u{200b}"`. Names that only look alike, as with Cyrillic letters,
  the blank U+2800 or the two spellings of `café`, aren't quoted.
- A refused name's message gives the first character at fault, by its code if it isn't visible
  ASCII, and what a name may hold, even if the name is also too long. If that character is the
  name's first, it also says that a comment starts with `#`.
- If a sensor named `minimum` has words but no `=`, as in `minimum: 51`, the message shows the right
  form of both kinds of line.
- A message about points that fall, are out of order or mix the two forms gives each duty as it was
  written, with any leading zeros. A temperature's leading zeros are neither shown nor counted.
- The 40 characters that a message quotes are Unicode code points, counted before hidden ones are
  spelled out, and the `...` goes after any closing quote.
- A warning of a forgotten `%` gives the line's highest duty, without any leading zeros. A
  percentage of 0% is enough to turn the warnings on.
- A sensor that's held at just one temperature is reported as `temperatures 36 to 36`.
