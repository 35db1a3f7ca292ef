# Reviews

## 2027-01-07, after duties in percent
**No bug found.**

### What was tried, on the built program
- 51,000 random curves in steps and in percent, with a minimum in either form or none, against a
  new model in exact arithmetic: every duty, both listings and the lines about held sensors.
- 100 random files of 100 sensors in steps, against the build from before percentages. The images
  and the messages were the same, byte for byte.
- About 75 odd files: bad and mixed percentages, leading zeros, huge numbers, odd spaces and line
  ends, byte-order marks, UTF-16, and names like `minimum`. Good and bad values after `--minimum`.
- An image cut at every byte, with each bit flipped, and joined to itself. 3,000 altered images with
  a right checksum, and one with odd names. Nothing panicked.
- Links, pipes, devices, closed streams, odd file names, and many ways to name the curves file as
  the output. Four builds at once to one path, with a kill sent to one, always left a whole image.
- The largest image, 4 MiB files of several shapes, and endless input. None took over 0.2 s.

### For the owner to decide
Each of these was seen, and follows the rules as they stand. The likeliest to hurt come first.

1. **A `%` that's forgotten on a whole line goes unnoticed.** With `minimum = 20%`, the line
   `cpu: 30=20 85=100` compiles, and the fan never passes 39%. With `cpu: 30=0% 85=100%`, the line
   `minimum = 20` holds the fan at 20 steps, where 51 were meant. Lines may differ by design. Should
   a file that uses both forms get a warning?
2. **Joining two files can lose a sensor.** If the first ends in a comment with no line end, `cat`
   gives `cpu: 30=40 80=255  # from the data sheetgpu: 40=100 70=255`. That compiles in silence,
   with no table for gpu. A file that's cut short inside its last number compiles too, as when
   `55=161` becomes `55=16`. Should a last line with no line end get a warning? That would catch the
   cut file, and the first of the two if it's ever compiled alone.
3. **`-o` replaces any file but the one being read.** `compile a.txt -o b.txt` overwrites another
   curves file, with exit code 0. So does `cat a.txt | fanimage compile /dev/stdin -o a.txt`, to its
   own curves. Should it refuse to replace a file that isn't an image?
4. **Names that look alike pass `decode`, unquoted.** Another program's image with tables for `cpu`,
   `cpu` followed by the blank U+2800, and `cpu` with the Cyrillic U+0441 U+0440, lists three rows
   that all read `cpu`, with exit code 0. So does `café` typed in its two ways. An earlier ticket
   asked that names be compared byte for byte and shown as they are, so this isn't counted as a bug.
   But NOTES.md says more: "a name that could pass for another is put in quotes".
5. **Not every device can take an image,** though README.md says that one in /dev is written
   directly. `-o /dev/zero` and `-o /dev/full` give "access is denied" and exit code 3. /dev/null,
   /dev/stdout and a terminal work. No real hardware was tried. Will builders write straight to it?
6. **A comment that isn't UTF-8 stops the build, with no line number.** `# 30 °C` saved in
   Windows-1252 gives "it isn't UTF-8 text" and exit code 2, where other mistakes in a file give 1.

The gaps that README.md already names are as it says: `REM cpu: 0=255` is a live sensor, and
`decode` passes an image that stalls the fan unless it's given `--minimum`.

## 2027-01-07, a second look at the same program
**No bug found.**

### What was tried, where the review above didn't look
- About 40 command lines, with options that are joined, repeated, misplaced, misspelled or empty.
- 30,000 small files, most with a slip or two, against a new model of the syntax: the verdict, the
  kind of message, its line number, and the points that it quotes.
- 6,000 images with several faults or none, against a model of which fault `decode` reports and of
  `--duties`. All 65,536 slopes in the listing, and every Unicode character in a name.
- 390 runs with one system call made to fail, or with a kill at that call. The image was always the
  old one or the new one, and the next build removed any temporary file.
- A curves file that's rewritten or replaced in the middle of its read. The image was always for
  one whole version of it.
- Signals during a read, slow and non-blocking pipes, terminals, limits on file size and on open
  files, 255-byte and non-UTF-8 file names, and `..` after a link. These gave the same results in
  the build from `stet release` as in the one from `stet build`.

Not tried: real hardware, a user other than root, and a path in /dev that doesn't exist.

### For the owner to decide
Each of these was seen. The likeliest to hurt come first, and the numbers go on from those above.

7. **A terminal can damage the image, with exit code 0.** Point 5 says that a terminal works, but
   that's only so in raw mode. In its default mode, the system turns each byte 10 into 13 and 10. So
   `cpu: 10=40 80=255`, with `-o` naming a pseudo-terminal, arrives as 28 bytes in place of 27. The
   checksum shows the damage, if the receiver checks it. `cat` would do the same, so this isn't
   counted as a bug. But a serial port is a terminal too. Should one that isn't raw be refused?
8. **Exit code 3 doesn't always mean that the old image is still there.** If the disk fails on the
   last step, which syncs the folder, the new image is already in place, and whole. The message is
   only `"o.bin": the system reported an error`, and no held sensor is reported. To see it, run
   `compile` under `strace -e inject=fsync:error=EIO:when=2`. Should the message say so?
9. **`-o /dev/stdout` is less safe than a named file.** README.md names the gap for devices,
   but NOTES.md's rule 5 makes no exception.
   - With `> fan.bin`, a write that fails leaves part of an image: 8,192 bytes under `ulimit -f 8`.
   - With `> fan.bin 2>&1`, the lines about held sensors land after the image. The exit code is 0,
     and `decode` then finds a wrong checksum.
   - A pipe that's closed early gives 3, where README.md says 141. `decode` does give 141.
   - Other pipes are refused, with 3: a named one, or `-o >(command)`.
10. **A sensor named `fan` or `temperature` repeats a heading of `--duties`.** With `fan: 0=10` and
    `cpu: 0=200`, two columns are headed `fan`, and they show 10 and 200. Only the last is the fan's
    duty. Should such a name be quoted there?
11. **A bad point is quoted in full, however long it is.** `cpu: ` and four million control
    characters give a message of 20 MB on one line.
