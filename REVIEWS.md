# Reviews

## 2027-01-06, at ad8675a

One bug, which is slowness. I saw no panic, and no wrong answer that the notes don't already own to.

### Bug: a month in thousands of small files takes minutes to open

The input is a month of 200 gauges, a minute apart, from an exporter that starts a new file every five minutes. That's 8,928 files and 34 MB, with no overlaps. In a folder with an empty `d/`:

```python
for i in range(8928):
    rows = [f"{1772323200 + 60 * m}" + f",{m % 97}" * 200 for m in range(5 * i, 5 * i + 5)]
    header = "time" + "".join(f",c{j}" for j in range(200))
    open(f"d/{i:04}.csv", "w").write("\n".join([header] + rows) + "\n")
```

`stackplot d/*.csv` should open in seconds. A month is the spec's own size, and README.md sets no limit on the number of files. The same rows in one file open in 0.8 s, and the same files with `--apart` in 3 s.

It showed nothing for **342 s**, and then had the same readings for `c0` as the one file. Other sizes:

| Files | Series | Time to open | As one file |
|-|-|-|-|
| 744, an hour each | 50 | 0.7 s | 0.1 s |
| 744, an hour each | 500 | 6 s | 1.3 s |
| 2,232, five minutes each (a week) | 200 | 8 s | 0.2 s |
| 8,928, five minutes each | 50 | 34 s | 0.1 s |
| 44,640, a minute each | 10 | 95 s | 0.1 s |

### For the owner to decide

Each of these follows README.md or NOTES.md, but can mislead a user. Samples are a minute apart, unless it says otherwise.

1. **A file that's cut in its last value opens without a warning,** as one that's still being written might be. A counter of 1000000, 1000060 and 1000120, less its last digit and line end, shows a reset, change +100,072 and peak 1,666.87/s. The truth is +120 and 1/s. A steady gauge of 1000 that's cut to `10` shows change -990, with no mark at all. Should a last row with no line end get a warning?
2. **Two machines' files that follow one another are joined.** A counter with 0 and 60 in one file, and then 5000000 and 5000060 in the other, shows peak 83,332.3/s. Each machine counted 1/s.
3. **A counter that slips back counts its whole value again.** 1000540, 1000600 and 1000599 give change +1,000,659 and peak 16,676.7/s. The reset is marked.
4. **Outages get a line even where the file says that the values are missing.** Twelve times running, a gauge has 59 empty cells and then one sample. None of those hours is a gap, and all of them count toward the average. So does the month between a gauge's only two samples, with 43,000 empty cells between them. Should a run of empty cells count as evidence of a gap?
5. **A gap's mark hides the `▲` of a spike that's off a fixed scale.** In a month on 80 columns with the scale `0 100`, take a spike of 900 that's followed five minutes later by a ten-minute outage. It has only `░` under it. One highlighted cell is all that tells it from a spike of about 115. This is part of the open question in NOTES.md.
6. **A first column that's a number is always the time.** With a row number in front, as pandas writes it (`,time,name,value`), the file opens in 1970 with a series for each row. Monthly times such as `202603` also open in 1970, a second apart.

### What I tried

All of it was typed into the built program, on a pseudo-terminal.

- 375 made-up files with gaps, resets, values from 1e-300 to over 1e40, and long or double-width names. Each got 40 random keys, fixed scales and resizes, up to 300 by 200. About 4,000 sets of change, peak and average were compared with exact fractions. They differed only where a counter with 13 digits and an exponent lost its last digits as a float, by up to 2 parts in 100,000.
- 386 fixed scales from 1e-200 to over 1e40, whose labels were all exactly the typed numbers. Also lines off the scale, a refused scale, pasted text, command keys inside dialogs, and the dialogs at 40 by 10. On a short screen, the help scrolls by `PgDn` but not by the arrows.
- About 30 forms of time, the years 0 and 9999, a single sample, a byte-order mark, CRLF, tabs and semicolons, stray quotes, control characters in names, and a repeated header.
- The same file twice, a link, a folder, SIGTERM and SIGHUP. A file that's piped to `/dev/stdin` is refused, with "can't use the terminal".
- 300,000 series in a long file, and 30,000 in a wide one. Each opens in under a second.
