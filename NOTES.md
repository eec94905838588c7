# Notes

## Rules that must always hold
1. The fast sums and clipped pixel counts are exactly those that the plain version gives.
2. A clipped exposure never enters a fit.
3. A pair with mismatched lighting never enters a fit.
4. One color's pixels never count toward another color's figures.
5. A mode with too few valid exposures is never recommended.
6. Fixed pixel variation is never counted as random noise.
7. My frames are never changed or overwritten.
8. No range that's printed or compared rests on a noise floor under half its step.
9. A noise floor that's only a bound never looks like a measurement.
10. A noise floor of half its step or more is used and printed as it was measured.
11. A noise floor is never taken from a pair over 5% noisier than another of its channel's three shortest usable dark pairs.
12. A banded pair never enters a fit or has a say in a limit.
13. A pixel that's outside the region, or on any list that I give, never changes a sum, a figure or the advice.
14. With any region and list, colors stay separate, and the fast sums are exactly the plain ones.
15. Every row of `analyze --csv` has 13 cells, and a figure's cell is a plain number or empty.
16. The CSV never disagrees with the report on the same frames and options, in a figure or in the mode that's recommended.
17. If a channel clips at white after its last linear exposure, no longer exposure is ever taken for a bend.

## Other rules
- Only pixels in the region and off every list are measured. The rules below on clipping, lighting, bands and figures apply to what's left of each channel.
- A region is four plain numbers, with no signs or spaces. In a list, a tab counts as a space, a `#` may be indented, a byte-order mark is skipped, and the text after a pixel needn't be UTF-8. A message's line number counts each LF, CRLF and lone CR as one line end.
- A listed pixel has to be in the frames, but needn't be in the region. The lists are refused, and all named, if together they leave a channel no pixel in the region.
- With `--region` or `--defects`, all of a folder's frames must have one size, even those that aren't paired. Settings may still differ in mosaic and levels.
- A channel's step in a pair is the largest power of two that divides every difference between the two frames, or 1 if they don't differ. Only its measured pixels count, and none that's clipped in either frame.
- `defects` takes each channel of each frame separately, using only the region. A pixel's offset is its value less the median of its neighbors, which are 2 columns, 2 rows or both away. With none, it's never listed. The limit is 10 times the median of the offsets' absolute values, but at least 10 steps. The median of an even count is the lower middle value, and clipped pixels count like any other. A pixel is `high` if its offset is over the limit in both frames, and `low` if it's under minus the limit in both.
- `defects` refuses a pair if over 5% of any channel's values in the region are at zero, or at or over white, counting both frames together.
- An exposure is clipped in a channel if more than 1 in 1,000 of that channel's pixels are, so that one stuck pixel doesn't void a session.
- Clipping takes an exposure out of that channel alone, since green usually clips before red's and blue's limits can be seen. Mismatched lighting is the lamp's fault, so it takes a pair out of all four, and such a pair never counts as clipped.
- A mode has too few valid exposures if any one channel has fewer than 5 in its noise fit.
- The better gain mode is the one with more dynamic range in its worst channel, at the same ISO.
- Two lit frames are mismatched if a channel's means differ by over 1% of the signal above black, and two dark ones if by over half a DN. The gap also has to be over five standard errors. A lit channel whose gap is over 1% but within that noise is left out alone, as too dim.
- A lit pair is also mismatched if any channel that isn't clipped is banded. Take the differences of that channel's unclipped pixels, and let V be their variance once each is replaced by its row's mean. Both variances divide by the count of pixels. It's banded if V is over 10% of the differences' variance, that share is over five times (rows - 1) / (pixels - 1), and V's root is over 0.1% of the pair's mean signal above black. A row with no pixel left doesn't count. A dark pair is never banded.
- An exposure is also too dim if its signal's standard error is over 0.5%.
- A pair with no random noise, such as a file and its copy, is left out.
- A lit pair needs a usable dark pair of the same exposure time.
- A channel's three shortest usable dark pairs are compared, or all if it has fewer. Its noise floor and DSNU come from the shortest whose noise is at most 5% over the quietest's. Any shorter one is then unusable in that channel alone, as `extra noise in the dark pair`, and no fourth pair takes its place. A fault of that exposure's lit pair is named first, as with any dark pair.
- A channel's noise bound is half the step of the dark pair that gives its noise floor. It's applied before rounding for print, so with a step of 1, 0.499 DN shows as `<0.50`, and exactly 0.5 as `0.50`. The gain, PRNU, the usable signal, the exposure listing and the choice of pairs use the noise as it was measured.
- An ISO's line notes the largest noise bound that applied to any channel of a mode whose stops the line prints, even one that isn't the worst. The line's numbers carry no `>`.
- A pixel that's at zero, or at or over white, in either frame doesn't count toward that pair's signal, random noise or fixed variation. It only counts in comparing the frames' lighting if its whole channel is left out as clipped.
- The response's line goes through zero, at the median rate of the exposures below 70% of the brightest usable one, apart from any that are longer than all those above it. If that leaves none, all those below 70% are used.
- A run of a channel's usable exposures that are over 2% off the line is left out if at least as many in a row directly follow it on the line, or if no exposure before it is on the line. Any other run ends the linear range.
- Take a channel's first exposure that's `clipped at white` after its last linear one. Longer exposures have no say in the limit's ending, estimate or interval, and usable ones are listed as `past the linear limit`. They still count in finding the line and its last linear exposure.
- A bend's interval ends at the next exposure's signal. But if the output then falls by over 2%, it ends where the line would be at that exposure, or at white.
- A range ends by clipping only if a linear exposure reached 40% of the way to white, and a longer one clipped. If there's no such end and no bend, the limit is "not reached", and the range is only what was seen.
- The gain is fitted to linear exposures up to 70% of the usable range. One whose variance is off the median trend by over 10% plus five standard errors is left out. Each of the rest is weighted by the standard error that it would have on that trend.
- The advice starts in low gain, and switches only for over 0.1 stop more range, or if only the other mode is valid. It warns if the limits' intervals leave room for the other mode to lead by that much.
- `analyze --csv` prints only a heading and a row for each channel of each setting, in the report's order, with no comma or quotes in a cell. A channel with too few valid exposures has no figures. `recommended` is `yes` just in the four rows of the mode that the advice chooses at that ISO. With `--exposures`, it's refused.
- A shot that wasn't taken exactly twice is left out, and its files are named on standard error.
- A damaged frame stops the run, and so do frames of one setting that differ in size, mosaic or levels, and a link that leads out of the folder. Hidden files and subfolders aren't searched.
- A frame that's cut short or given another header during a run stops it, unless its pixels have been read by then or aren't needed. So does one that's rewritten while its pair is being read, if its modification time shows that.
- Every frame's header and size are checked, even if its pixels aren't needed.
- `simulate` only writes to a new or empty folder. If it's interrupted, it leaves the frames that it had begun.
