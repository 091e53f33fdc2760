# Notes

## Open questions about the spec
None.

## Rules that must always hold
1. A counter reset never appears as a negative rate.
2. No line is drawn across an interval that's more than five times the usual spacing around it, and every other interval has its line. What counts as a gap never depends on the zoom, the screen or the cursors, and every gap is marked, however short it is on the screen.
3. The readings between the cursors come from the original samples, and no zoom, search, change of scale or warning alters one. Nor does a search or a change of scale move the view or a cursor, or a warning alter a plot or a mark.
4. Missing data is never taken for zero, and doesn't count toward an average.
5. Zooming out never hides a spike. One that goes off a fixed scale is drawn as far as the plot's edge.
6. Every sample in every file is used, in its own series and no other, or nothing opens and the reason is given. Once they're accepted, the same samples give each series the same plot, marks and readings, however they're divided among files, in either layout and any order.
7. Zeros and ties go by the file's own numbers: a reading that's zero shows as 0, with no sign, and of equal peaks the earliest is shown. A reading that's truly small still shows, and a peak that's truly higher still wins, down to the limits in README.md.
8. A fixed scale stays as it was set until the user changes it, through every pan, zoom, search and resize, and when its series is shown alone.
9. No cursor is ever before the first sample of all or after the last.

## Other rules

### Readings
- A reading runs from the earlier cursor to the later one, whichever is A. One with no data behind it is a dash.
- A reading has six digits, or all of those before the point. It's never cut.
- A cursor between two samples reads the straight line between them. So a gauge's peak is an original sample, unless the line is higher at one of the cursors, or as high at the earlier one.
- If a cursor is where a gauge has no data, its change is measured from the nearest sample between the cursors.
- When a gauge's change is tested for being only rounding, the samples that count are the two around each cursor that's partway along a slope. For an average, they're those that its lines join, and only if they're on both sides of zero. The same goes for a cursor's value, and so for a peak at a cursor.
- With the active cursor on a sample, "sampled every" is for the interval before it, if there's one. Outside the samples, it's for the nearest interval.

### Counters
- A counter's change is how much it counted. A cursor between two samples takes its share of that interval, so the count may have a fraction.
- What a counter counted during a gap is in its change if the whole gap is between the cursors. It's never in a rate, a peak or an average.
- A reset is counted between the cursors if any of its interval is in the change. It's marked at the sample after it.
- A counter's peak is dated by the end of its interval, or by the later cursor if that comes first.
- Labels in braces after a name are ignored when looking for `_total`.
- `--counter` or `--gauge` with a name that covers no series in any file is refused, with exit code 1. One that gives labels has to give them all, just as they're shown.

### Plots and scales
- A gauge's sample with a gap on both sides is a dot. A counter's isn't drawn.
- A gap that's under two dots wide may show only by its mark, since blanking a column could hide a spike. With a month on 80 columns, that's an outage of up to ten hours.
- Missing data is marked before a series' first sample and after its last, from one usual spacing away: that of its first interval, or of its last.
- A counter's scale starts at zero, unless it's fixed.
- A fixed scale has two labels, which are never rounded, and keeps them where there's no data. They share a suffix and a number of places, unless that makes them longer, as with `1` and `1G`.
- A scale's numbers are within ±1e50, and may be negative even for a counter. Spaces around them are dropped, so spaces alone are empty text.
- `Y` sets every match even while one series is shown alone.

### The screen and the keys
- The view stays between the first and the last sample of all, and a time that's typed outside them goes to the nearer end. The closest zoom is a millisecond, so if the samples span less, the view runs past the last. The view follows a cursor that's moved.
- A number that's typed as a cursor's time is a Unix time if that's within the samples. Otherwise it has to be a date in digits alone.
- A search's dialog opens empty. Its text is taken as typed, spaces included, and is looked for in the whole name, with its labels and any file.
- A series' name and readings take as many rows as they need, while its plot keeps two. Beyond that, the name is cut short, and then the last readings are left out. "fixed scale" may take a row too, but is left out unless the whole title then fits.
- The heading and the rows under the time axis leave out what doesn't fit. On 40 columns, that includes B's time and the number of series. During a search, the heading gives up the search's text first, and then the span of time, to keep the number of matches.

### Files
- Times are kept to the microsecond, in the years 0 to 9999. A Unix time of 1e11 or more is in milliseconds, and one that's written with an exponent has only a float's digits.
- If most of the times that are numbers in a file's first 1,000 rows are dates from 1900 to 2099, of 8, 12 or 14 digits, then all of them have to be. Otherwise they're Unix times.
- Spaces around a heading, a name or a label are dropped. `NA` and `-` are labels like any other.
- A label's heading keeps its case, and headings are sorted by their bytes, so `Zone` comes before `host`. A quote or a backslash in one gets a backslash, as in a label's value.
- A second `value` or name column is a repeated heading in any case. `host` and `Host` are two labels.
- A series that's named but has no samples is still stacked, as with a wide file that has only a header, or a long file's rows with missing values.
- A file is refused, with exit code 1, for a row or a cell that can't be read, a value beyond ±1e50, a negative counter, or two different values of a series at one time.
- A file is also refused if it has no header, or if its first row looks like samples: its first cell is a time, or begins with a digit while another cell is a number.
- Files are compared two at a time, by their samples alone, so a missing cell is no shared time. A third file doesn't reconcile two that are refused.
- `--apart` puts the file in each name even if there's only one, and a file that's given twice is then stacked twice.
- With several files, any message about one of them begins with its name.

### Warnings
- A row of samples is any that has a time, even if its values are all missing. A header or a blank row needs no line end.
- For the clock's warning, every step back in a series counts toward "exactly once", whatever its size or form of time. A missing value isn't a sample, and a repeated time isn't a step back. A date in digits alone is a time with no offset.
- If one file has both warnings, the one about being cut short is first.
- A file that's given twice by one name is warned of once. Warnings are written to standard error after Ctrl-C or a signal too, but not if nothing opens.
