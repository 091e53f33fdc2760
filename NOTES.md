# Notes

## Open questions about the spec
- **What does an export look like?** The spec doesn't say. It's taken to be a CSV file with a column of times and a column for each series.
- **Which series are counters?** Those whose names end in `_total`, as in Prometheus, unless the command line says otherwise. The values aren't used to guess, since a filling disk only climbs too.
- **How long is "much longer" than usual?** More than five times the median time between that series' samples. A series has one usual spacing, so if its pace drops more than fivefold for a minority of its samples, that stretch is shown as gaps.
- **What happened in the interval of a reset?** The counter is taken to have restarted from zero, so it rose by its new value. Whatever it counted just before the restart is lost.
- **What does a cursor between two samples read?** The straight line between them. So a gauge's peak is an original sample, unless the line is higher at one of the cursors.

## Rules that must always hold
1. A counter reset never appears as a negative rate.
2. No line is drawn across a gap much longer than that series' usual spacing.
3. The readings between the cursors come from the original samples, and are identical at every zoom.
4. Missing data is never taken for zero, and doesn't count toward an average.
5. Zooming out never hides a spike.
6. Every sample in the file is used, or the file is refused with the reason.
