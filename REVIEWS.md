# Reviews

## 2027-01-06, at ad8675a

One bug, which is slowness. I saw no panic, and no wrong answer that the notes don't already own to.

### Bug: a month in thousands of small files takes minutes to open

The input is a month of 200 gauges, a minute apart, from an exporter that starts a new file every five minutes. That's 8,928 files and 34 MB, with no overlaps. In a folder with an empty `d/`:

```python
for i in range(8928):
    rows = [f"{1772323200 + 60 * m}" + f",{m % 97}" * 200 for m in range(5 * i, 5 * i + 5)]
    header = "time" + "".join(f",c{j}" for j in range(200))
    open(f"d/{i:04}.csv", "w").write("\n".join([header] + rows) + "\n")
```

`stackplot d/*.csv` should open in seconds. A month is the spec's own size, and README.md sets no limit on the number of files. The same rows in one file open in 0.8 s, and the same files with `--apart` in 3 s.

It showed nothing for **342 s**, and then had the same readings for `c0` as the one file. Other sizes:

| Files | Series | Time to open | As one file |
|-|-|-|-|
| 744, an hour each | 50 | 0.7 s | 0.1 s |
| 744, an hour each | 500 | 6 s | 1.3 s |
| 2,232, five minutes each (a week) | 200 | 8 s | 0.2 s |
| 8,928, five minutes each | 50 | 34 s | 0.1 s |
| 44,640, a minute each | 10 | 95 s | 0.1 s |

### For the owner to decide

Each of these follows README.md or NOTES.md, but can mislead a user. Samples are a minute apart, unless it says otherwise.

1. **A file that's cut in its last value opens without a warning,** as one that's still being written might be. A counter of 1000000, 1000060 and 1000120, less its last digit and line end, shows a reset, change +100,072 and peak 1,666.87/s. The truth is +120 and 1/s. A steady gauge of 1000 that's cut to `10` shows change -990, with no mark at all. Should a last row with no line end get a warning?
2. **Two machines' files that follow one another are joined.** A counter with 0 and 60 in one file, and then 5000000 and 5000060 in the other, shows peak 83,332.3/s. Each machine counted 1/s.
3. **A counter that slips back counts its whole value again.** 1000540, 1000600 and 1000599 give change +1,000,659 and peak 16,676.7/s. The reset is marked.
4. **Outages get a line even where the file says that the values are missing.** Twelve times running, a gauge has 59 empty cells and then one sample. None of those hours is a gap, and all of them count toward the average. So does the month between a gauge's only two samples, with 43,000 empty cells between them. Should a run of empty cells count as evidence of a gap?
5. **A gap's mark hides the `▲` of a spike that's off a fixed scale.** In a month on 80 columns with the scale `0 100`, take a spike of 900 that's followed five minutes later by a ten-minute outage. It has only `░` under it. One highlighted cell is all that tells it from a spike of about 115. This is part of the open question in NOTES.md.
6. **A first column that's a number is always the time.** With a row number in front, as pandas writes it (`,time,name,value`), the file opens in 1970 with a series for each row. Monthly times such as `202603` also open in 1970, a second apart.

### What I tried

All of it was typed into the built program, on a pseudo-terminal.

- 375 made-up files with gaps, resets, values from 1e-300 to over 1e40, and long or double-width names. Each got 40 random keys, fixed scales and resizes, up to 300 by 200. About 4,000 sets of change, peak and average were compared with exact fractions. They differed only where a counter with 13 digits and an exponent lost its last digits as a float, by up to 2 parts in 100,000.
- 386 fixed scales from 1e-200 to over 1e40, whose labels were all exactly the typed numbers. Also lines off the scale, a refused scale, pasted text, command keys inside dialogs, and the dialogs at 40 by 10. On a short screen, the help scrolls by `PgDn` but not by the arrows.
- About 30 forms of time, the years 0 and 9999, a single sample, a byte-order mark, CRLF, tabs and semicolons, stray quotes, control characters in names, and a repeated header.
- The same file twice, a link, a folder, SIGTERM and SIGHUP. A file that's piped to `/dev/stdin` is refused, with "can't use the terminal".
- 300,000 series in a long file, and 30,000 in a wide one. Each opens in under a second.

## 2027-01-06, a second review, at 9ff1ce3

One new bug, a small one: a peak can be given the wrong time. I saw no panic. The code hasn't changed since the review above, so I didn't try its bug or its questions again.

### Bug: a counter with decimals doesn't show the earliest of equal peaks

Open this file, and press `e`:

    time,cpu_seconds_total
    2026-03-01 00:00,0.1
    2026-03-01 00:01,0.2
    2026-03-01 00:02,0.3
    2026-03-01 00:03,0.4

It should say `peak at 2026-03-01 00:01:00`. Each minute counts exactly 0.1, and NOTES.md says "Of equal peaks, the earliest is shown". README.md lists that as proved for counters, with no exception for decimals.

It says **`peak at 2026-03-01 00:03:00`**, which is the last of them. With 1, 2, 3 and 4, it says 00:01:00.

In a month, it can be days out. A counter that starts at 0 and gains exactly 12.3 at 02:00 on each night of March has its peak on **8 March**. With 123 a night, it's on 1 March. The peak's height is right in all of these.

### For the owner to decide

The rules allow each of these, or don't cover it, but it can mislead a user. The readings are after `e`.

1. **Local times that run through the autumn clock change can give false resets.** A counter starts at 1,000,000 and gains 60 every 60.001 s, for 300 rows with no offset, in which 02:00 to 03:00 comes twice. The two hours are shuffled together, giving 59 resets, change +59,757,800 and peak 60,000/s. The truth is no reset, +17,940 and 1/s. With samples exactly on the minute, the file is refused. Should rows that are in order but for one jump back get a warning?
2. **One shared sample joins two machines, however much the rest disagree.** Two files' counters are both 0 at 00:00. For an hour, one counts 1/s and is sampled on the minute, and the other counts 10/s and is sampled on the half minute. They open as one series, with 60 resets and peak 1,072/s.
3. **Some dates in digits are taken for Unix times, which makes the rates wrong.** A counter of 1/s at `2026030122`, `2026030123` and `2026030200` opens in 2034, at 3,600/s. At `20260301125800.000`, `20260301125900.000` and `20260301130000.000`, it opens in 2612, at 600/s. Each gets a false gap too.
4. **A long file with other headings can be misread without a word.** Under `time,sensor,value`, sensor 1 is always 20 and sensor 2 always 80, at different times. The file opens as wide, with one `value` that zigzags between them and avg 50. Under `time,metric,name,value`, the metric `cpu_total` of `web` becomes the gauge `web{metric="cpu_total"}`, so 1000, 1060 and 30 give change -970.
5. **A value can be well over a fixed scale with no `▲`.** With three series on 80 by 24 and the scale `0 100`, a peak of 116 has no mark, since it's within half a row of the top label.
6. **A reading can show digits that the floats have lost.** A counter that starts at 1e17 and gains 5 each second shows 0/s at both cursors and peak 16/s. README.md only warns of counters above 2^53, but a gauge that goes from 4000000000000.1 to 4000000000000.2 shows change +0.100098.
7. **A leap second can refuse a file.** Values of 1 at `2016-12-31T23:59:60Z` and 2 at `2017-01-01T00:00:00Z` are called "two different values at 2017-01-01 00:00:00".

### What I tried

All of it was typed into the built program, in tmux.

- 300 made-up series, each dealt into two to four files, with mixed layouts, separators, quoting, row orders and forms of time. The 68 that README.md says to refuse were refused. The other 232 gave the same screens as one file of the same samples, before and after random keys.
- 40 runs of keys and dialogs, typed one key at a time and then all in one burst. Each pair ended on the same screen.
- Ctrl-Z with a resize before `fg`, Ctrl-C in a dialog, a paste outside one, and each dialog through a resize to 1 by 1 and back. Also `TERM=dumb`, a terminal with no size, redirected input and output, and a file from a slow pipe.
- Names and labels that contain another separator, and names of emoji, Hebrew, a zero-width character or an escape sequence. Latin-1, UTF-16, bare CRs, decimal commas and an unquoted heading such as `r_total{code="200"}` are each refused with a reason.
- About 30 odd forms of time, such as week dates, `24:00`, zone names and nanoseconds.
- The time axis at every zoom, on 40 to 80 columns. It always had a label, though on 40 columns a week can have just one.
- Bursts of 60 keys on a month of ten series a second apart (100 MB), at 240 by 66. The screen caught up in about 6 s.
