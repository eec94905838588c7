# Notes

## Rules that must always hold
1. With any region and list, the fast sums and clipped pixel counts are exactly those that the plain version gives, and one color's pixels never count toward another color's figures.
2. A pixel that's outside the region, or on any list that I give, never changes a sum, a figure or the advice.
3. A clipped exposure never enters a fit.
4. A pair with mismatched lighting, by its means or by bands, never enters a fit or has a say in a limit.
5. If a channel clips at white after its last linear exposure, no longer exposure is ever taken for a bend.
6. Fixed pixel variation is never counted as random noise.
7. A noise floor is never taken from a pair over 5% noisier than another of its channel's three shortest usable dark pairs.
8. A noise floor of half its step or more is used and printed as it was measured. A smaller one is only a bound: no range that's printed or compared rests on less than half a step, and the bound never looks like a measurement.
9. A mode with too few valid exposures is never recommended.
10. The CSV never disagrees with the report on the same frames and options, in a figure or in the mode that's recommended. Every row has 13 cells, and a figure's cell is a plain number or empty.
11. My frames are never changed or overwritten.

## Other rules
These are the ones that neither SPEC.md nor README.md gives.

### Files
- A shot that wasn't taken exactly twice is left out, and its files are named on standard error. Hidden files and subfolders aren't searched.
- A frame with a damaged header or the wrong size stops the run, even if its pixels aren't needed. So do frames of one setting that differ in size, mosaic or levels, and a link that leads out of the folder.
- A frame that's cut short or given another header during a run stops it, unless its pixels have been read by then or aren't needed. So does one that's rewritten while its pair is being read, if its modification time shows that.
- `simulate` only writes to a new or empty folder. If it's interrupted, it leaves the frames that it had begun.

### Regions and lists
- A region is four plain numbers, with no signs or spaces. In a list, a tab counts as a space, a `#` may be indented, a byte-order mark is skipped, and the text after a pixel needn't be UTF-8. A message's line number counts each LF, CRLF and lone CR as one line end.
- A listed pixel needn't be in the region. If the lists together leave a channel no pixel, the message names them all.
- Frames that aren't paired count too, where a region or a list needs all of a folder's frames to have one size.

### Clipping
- A value is clipped if it's at zero, or at or over white. A pixel that's clipped in either frame doesn't count toward that pair's signal, random noise, fixed variation or step. It only counts in comparing the frames' lighting if its whole channel is left out as clipped.
- Clipping takes an exposure out of that channel alone, since green usually clips before red's and blue's limits can be seen.

### Mismatched lighting
- Mismatched lighting is the lamp's fault, so it takes a pair out of all four channels, and such a pair never counts as clipped.
- Two lit frames are mismatched if a channel's means differ by over 1% of the signal above black, and two dark ones if by over half a DN. The gap also has to be over five standard errors. A lit channel whose gap is over 1% but within that noise is left out alone, as too dim.
- A lit pair is also mismatched if any channel that isn't clipped is banded. Take the differences of that channel's unclipped pixels, and let V be their variance once each is replaced by its row's mean. Both variances divide by the count of pixels. It's banded if V is over 10% of the differences' variance, that share is over five times (rows - 1) / (pixels - 1), and V's root is over 0.1% of the pair's mean signal above black. A row with no pixel left doesn't count. A dark pair is never banded.

### The noise floor
- If a channel has fewer than three usable dark pairs, all are compared. DSNU comes from the pair that gives the noise floor. Any shorter one is unusable in that channel alone, as `extra noise in the dark pair`, and no fourth pair takes its place.
- The bound of half a step is applied before rounding for print, so with a step of 1, 0.499 DN shows as `<0.50`, and exactly 0.5 as `0.50`.

### The limit and the gain
- A lit pair needs a usable dark pair of the same exposure time. If both have a fault, the lit pair's is named.
- An exposure is too dim if its signal's standard error is over 0.5%.
- The response's line goes through zero, at the median rate of the exposures below 70% of the brightest usable one, apart from any that are longer than all those above it. If that leaves none, all those below 70% are used.
- A run of a channel's usable exposures that are over 2% off the line is left out if at least as many in a row directly follow it on the line, or if no exposure before it is on the line. Any other run ends the linear range.
- Take a channel's first exposure that's `clipped at white` after its last linear one. Longer exposures count in finding the line and its last linear exposure, but have no say in the limit's ending, estimate or interval. Usable ones are listed as `past the linear limit`.
- A bend's interval ends at the next exposure's signal. But if the output then falls by over 2%, it ends where the line would be at that exposure, or at white.
- A range ends by clipping only if a linear exposure reached 40% of the way to white, and a longer one clipped. If there's no such end and no bend, the limit is "not reached", and the range is only what was seen.
- The gain is fitted to linear exposures up to 70% of the usable range. One whose variance is off the median trend by over 10% plus five standard errors is left out. Each of the rest is weighted by the standard error that it would have on that trend.

### The advice
- The advice starts in low gain, and switches only for over 0.1 stop more range at the same ISO, or if only the other mode is valid. It warns if the limits' intervals leave room for the other mode to lead by that much.
- The bound that an ISO's line notes may be that of any channel of a mode whose stops the line prints, even one that isn't the worst. The line's numbers carry no `>`.

### Finding bad pixels
- A pixel's neighbors are 2 columns, 2 rows or both away, and one that has none is never listed. Each frame has its own limit for each channel, from the median of the offsets' absolute values. The median of an even count is the lower middle value, and clipped pixels count in it like any other.
- The step is that of the pair that's searched, lit or dark, and the 5% that may be clipped is of both frames together.
