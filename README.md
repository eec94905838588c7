# noisebench

noisebench measures a camera sensor from raw test frames. For each ISO, gain mode and color channel, it reports the sensor's gain, its noise floor and the range of light that it can use. It then recommends which of the sensor's two gain modes to use at each ISO.

## What to photograph
Point the camera at a plain, even light. Choose a light that doesn't flicker, since a pair of frames with bands is left out, and faint bands go unseen. Then do this at each ISO, in both gain modes:

1. Start with a short exposure time.
2. Photograph the light twice, and then cover the lens and photograph darkness twice, all with that time.
3. Lengthen the time and repeat, until every color has saturated. A third of a stop between exposures works well.

Each shot is taken twice because one frame can't tell random noise from the fixed differences between pixels. Those are the same in both frames of a pair, so subtracting one frame from the other leaves only the noise. The dark pairs show the noise and the level with no light. The lit pairs show how the noise grows with the light, which gives the gain, and where the signal stops keeping up with the exposure time, which ends the usable range.

Put all the frames in one folder, under any names that end in `.raw`. Each frame's header says what was photographed, as "The frame format" shows.

## Running it
You don't need a camera to try it, since `simulate` photographs a session with an invented sensor. Run these from the project's folder:

    stet build -o tmp/noisebench
    tmp/noisebench simulate --out tmp/frames
    tmp/noisebench analyze tmp/frames

The report has a table for each ISO and mode, and ends like this:

    ISO 800, high gain
          gain  noise  noise  DSNU  PRNU  usable  usable  range  fitted  limit
         DN/e-     DN     e-    e-     %      DN      e-  stops
    R   1.2578   1.59   1.26  1.50  1.02    3596    2859  11.14   13/18  clips in 3048-3839 DN
    Gr  1.1934   1.53   1.28  1.50  0.98    3598    3015  11.20   11/18  clips in 3048-3839 DN
    Gb  1.1904   1.53   1.29  1.50  1.00    3597    3021  11.19   11/18  clips in 3048-3839 DN
    B   1.1471   1.47   1.28  1.50  0.97    3601    3139  11.26   14/18  clips in 2895-3648 DN
    Left out of one or more channels: mismatched lighting (1), clipped at white (5)

    Recommendation
    ISO 100: use low gain, with 11.71 stops against 9.90.
    ISO 200: stay in low gain, with 11.50 stops against 10.81.
    ISO 400: switch to high gain, with 11.54 stops against 10.72.
    ISO 800: stay in high gain, with 11.14 stops against 9.78.

Each row is a color channel: red, the two greens and blue. DN is a raw pixel value, and e- is electrons.
- `gain` is how many DN one electron gives.
- `noise` is the random noise in darkness, which is the noise floor.
- DSNU and PRNU are the fixed variation between pixels, in darkness and in their response to light.
- `usable` is the signal at which the response bends by 2% or clips. It's an estimate within the interval under `limit`, which closer exposures narrow.
- `range` is the dynamic range, from `noise` up to `usable`.
- `fitted` says how many of the exposures went into the gain. A channel needs at least 5 to get figures, and a mode is only recommended if all four channels have them.

The recommendation compares the two modes by the range of each one's worst channel.

To see what became of each exposure, add `--exposures`. To see the integer sums that one pair is reduced to, run `sums`, where `--plain` adds them up without SIMD:

    tmp/noisebench analyze tmp/frames --exposures
    tmp/noisebench sums tmp/frames/iso100-low-012000us-lit-?.raw

The exit code is 0 for a report, even one that can recommend nothing, 2 for a bad command line or file, and 3 if output was lost.

## A lens and bad pixels
A lens's falloff reads as PRNU, and so do focus pixels. Stuck pixels can void a whole session. So measure a small, evenly lit region, of at least 64 by 64, without its bad pixels. Find those in a long dark pair, which shows hot ones, and in a moderately lit pair, which shows dead and dim ones, and give both lists:

    region=64,48,128,96
    tmp/noisebench defects tmp/frames/iso100-low-060477us-dark-?.raw --region $region > tmp/dark.txt
    tmp/noisebench defects tmp/frames/iso100-low-012000us-lit-?.raw --region $region > tmp/lit.txt
    tmp/noisebench analyze tmp/frames --region $region --defects tmp/dark.txt --defects tmp/lit.txt

With either option, the report begins with a line that counts the distinct listed pixels in the region. The invented sensor has no bad ones, so here it's:

    Region 64,48,128,96; listed pixels left out: 0

`--region X,Y,W,H` is the left column and the top row, from 0, and then the width and the height, which are even and at least 2. X and Y may be odd, and each pixel keeps its color. The default is the whole frame. Pixels outside the region or on any list count nowhere: not in sums, pixel counts, clipping, lighting or bands. `sums` takes both options too.

A list has `x,y` on each line, in the whole frame's columns and rows. A comma and any text may follow. Lines may end in LF, CRLF or CR. Spaces around the numbers, blank lines and lines that start with `#` are allowed, and order and repeats don't matter:

    # from the data sheet
    70,51
    112,80,high
    113,97,low

`defects` prints such a list, by row and then column, or nothing if it finds none. It compares each pixel with the median of its neighbors of the same color in the region. A pixel is `high` or `low` if it's off that way in both frames, by over 10 times its channel's median offset and over 10 steps, which is usually 10 DN (see the next section). So a cosmic ray isn't listed.

These are refused, with exit code 2:
- A region that's malformed, or doesn't fit in the frames.
- A list that can't be read, or has a line that's malformed or outside the frames.
- Lists that leave a channel no pixel, alone or together.
- A second `--region`, or a second value for any other option but `--defects`.
- `analyze` with either option, if the folder's frames differ in size.
- `defects`, if over 5% of any channel's values in the region are clipped, since good pixels could then stand out. Try a dimmer pair.

## A very quiet sensor
A channel's step is the spacing of its values. It's usually 1 DN, and is 64 if 10-bit values are stored shifted up to 16 bits. It's found as the largest power of two that divides all the differences in the channel's dark pair.

Pixel values can't settle a noise floor under half a step, as a quiet 10-bit sensor may have, so it's counted as half a step. Such a channel's row shows bounds, and no DSNU:

          gain  noise   noise  DSNU  PRNU  usable  usable   range  fitted  limit
         DN/e-     DN      e-    e-     %      DN      e-   stops
    R   0.0398  <0.50  <12.55     -  0.00     813   20416  >10.67     5/7  clips in 800-831 DN

The gain can be several percent off in such a channel. The recommendation, its margin and its warning use the range so counted, and the ISO's line ends with the largest bound, as in `Noise under 0.5 DN was counted as 0.5.`

## For a spreadsheet
`analyze --csv` prints only a heading and a row for each channel of each setting, in the report's order. It works with `--region` and `--defects`, and is refused with `--exposures`.

    tmp/noisebench analyze tmp/frames --csv

That prints this heading, and ends with these rows:

    iso,mode,channel,gain_dn_per_e,noise_dn,noise_e,dsnu_e,prnu_percent,usable_dn,usable_e,range_stops,recommended,note
    800,high,R,1.2578,1.59,1.26,1.50,1.02,3596,2859,11.14,yes,clips in 3048-3839 DN
    800,high,Gr,1.1934,1.53,1.28,1.50,0.98,3598,3015,11.20,yes,clips in 3048-3839 DN
    800,high,Gb,1.1904,1.53,1.29,1.50,1.00,3597,3021,11.19,yes,clips in 3048-3839 DN
    800,high,B,1.1471,1.47,1.28,1.50,0.97,3601,3139,11.26,yes,clips in 2895-3648 DN

The eight figures are the report's, and each of their cells has a plain number or nothing. No cell has a comma or quotes. `recommended` is `yes` in the four rows of the mode that's chosen at that ISO, and `note` is what the report has under `limit`. The warning that more exposures could change the choice is only in the report.

A channel with too few valid exposures has no figures. One whose noise floor is under half a step has no noise, DSNU or range, since a bound would chart as a measurement. Its note gives the bounds, and its mode can still be recommended:

    100,low,R,0.0398,,,,0.00,813,20416,,yes,clips in 800-831 DN. Noise is under 0.50 DN (12.55 e-) and range is over 10.67 stops.
    100,high,R,,,,,,,,,no,too few valid exposures

## The frame format
A frame is a header and then its pixels. All numbers are unsigned and little-endian.

| Offset | Bytes | Holds |
|-|-|-|
| 0 | 4 | `NBR1` |
| 4, 6 | 2 each | Width and height, both even |
| 8, 10 | 2 each | Black level and white level |
| 12 | 2 | Mosaic: 0 RGGB, 1 GRBG, 2 GBRG, 3 BGGR |
| 14 | 2 | ISO |
| 16 | 2 | Gain mode: 0 low, 1 high |
| 18 | 2 | Scene: 0 dark, 1 lit |
| 20 | 4 | Exposure time in microseconds |
| 24 | 2 each | The pixels, row by row |

## Speed
A session of 576 frames of 12 megapixels (14 GB, already cached) took 0.5 to 0.8 s and about 6 MB on four cores. About 80% of that is the system reading the files out of its cache, and 2% is looking for bands. Pixels of over 14 bits are summed more slowly, and take about half as long again in all. Finding the step of shifted values adds up to about 5%. With 1 pixel in 10,000 stuck, searching for them adds up to about 5%, and more without AVX-512.

A list of 3% of those frames' pixels adds about 30% to the time, and 3 MB. Only a region's rows are read, so a small one is quicker. `defects` takes 0.06 s and 6 MB for such a pair, and 17 MB for the largest, of 65,534 pixels a side. Its time there depends on the data: one such pair took 22 s, and a nearly flat one took 59 s.

## Limits
The figures here are examples from simulated sensors. Most are from frames of 512 by 384 pixels, but the tiles were cut from the default session, of 256 by 192. NOTES.md has the rules that lead to these limits.

### Choosing a region and listing bad pixels
- Use a region of at least 64 by 64. Smaller ones scatter the gain, and tiles of 16 by 16 also average about 1% low.
- `defects` misses mild defects, since its limit is about 7 times the noise and fixed variation. At 2,400 e-, it listed a pixel that was 20% dim, and not one that was 18%.
- `defects` misses the insides of clusters, where a pixel's neighbors are as bad as it is. Of a dim patch of 6 by 6, it listed only the four cells at the corners. Add the rest to the list by hand.

### If PRNU looks wrong
- Falloff within the region still counts as PRNU. With the corners at half the light, a PRNU of 1% read 13.2%. It read 3.0% in a central region of half the width and height, and 1.2% in one of a quarter.
- PRNU rests on the brightest fitted pair alone, so a shadow in both of its frames reads as PRNU.
- A hot pixel that clips in the light but not in darkness makes PRNU read low, unless it's listed. Five took it from 1.01% to 0.00.

### If the lamp isn't steady
- Bands too faint to be caught still raise the gain a little. With bands of 0.5% in every lit frame it read 2% high, and with 1% it read 4% high, from the dim pairs that passed.
- Losing banded pairs can shorten the range that's seen, or leave a mode too few exposures.
- A real kink that returns to the line is taken for the lamp.

### If the range or the noise floor looks wrong
- With evenly spaced times, the line may be drawn through exposures that are past a knee, so the range reads high and the gain low.
- A bend's estimate reads up to 7% low with exposures a third of a stop apart, and 28% with whole stops, though its interval held the truth.
- A light leak into both frames of a longer dark pair goes unseen, and can give a false bend.
- Only the three shortest usable dark pairs are compared. If all three are spoiled, so is the noise floor. If one is oddly quiet, it sets the floor, and the range reads high.

### If exposures are left out, or a mode gets no figures
- The line goes through zero, so shutter lag can leave a mode too few valid exposures, as 50 microseconds did in a sweep from 320. A little less lag can give a false bend instead, and the wrong mode.
- A drift in black between the dark and lit pairs acts like shutter lag. In a sweep that starts very dim, 2 DN gave a false bend.
- Strong row noise can make dark pairs `mismatched lighting`, and leave a mode no figures.
- Where a channel saturates below white, its own row noise can pass for bands, and the other channels lose those pairs.

### If the sensor is very quiet, or its values are scaled
- Noise just over half a step may be mostly rounding.
- Rounding can put a quiet sensor's dimmest exposures off the line, which occasionally voids a channel or gives a false bend.
- A dark pair with no random noise is left out, even if the sensor really is that quiet.
- Values that are scaled by anything but a plain shift can escape the step. A quiet sensor's range may then read too high, as a measurement, and `defects` may list good pixels. One measured pixel that's off the step, as a camera's own correction may leave, does the same to its channel.

### What a run may not tell you
- The CSV doesn't say when its choice of mode is in doubt. Only the report does.
- A frame that's rewritten during a run may go unnoticed, if its size, header and modification time don't show it.
- A dark pair that can't change the report may go unread, and then its disk errors go unseen.

## How sure it is
Some of the program is proved, which means that the compiler has checked a statement about it for every possible input. The rest is only tested, on examples and on generated frames.

It's proved that the pixels are added up exactly, each in its own color, that a channel's fit never uses a pair that's clipped in that channel or whose two frames show mismatched lighting, and that a mode with too few valid exposures is never recommended. The formulas that turn those sums into the gain, the noise and the usable range are only tested, against ideal data and a simulated sensor whose true figures are known. So is the search for bad pixels. No proof can say that your light was even or your lens cap tight, so read "Limits" too.

The details follow. The proofs are about runs that finish. Those about files suppose that no file changes during the run.

**Sums.** src/exact.stet says what each sum means. It's proved that:
- The SIMD sums and clipped counts equal the plain ones, in both kinds of vector code, for frames of any size.
- A pair's sums count each measured pixel once, and no other pixel. A pixel is measured if it's in the region and off every list. It counts toward the color that the whole frame's mosaic gives it. That holds for any region and list, with SIMD or without.
- The same goes for the sums of the measured pixels that are clipped in either frame, in each channel that isn't too clipped to use.
- In each such channel of a lit pair, bands are found just if the row sums of its measured, unclipped pixels meet NOTES.md's rule on bands, with no rounding.
- In a dark pair, each channel's step is the largest power of two that divides the differences of its measured, unclipped pixels, or 1 if they don't differ.
- So changing pixels that are outside the region or on a list changes none of these, which are all that the fits below take from the pixels.
- The pixels that are left out of a region are just the listed ones, whatever their order or repeats, and each channel keeps at least one.
- A pair's sums are only filed under the ISO, mode, time, scene and levels that both files' headers give.
- A header's fields are read as the table above says, and no header can crash the decoder.

Only tested: reading the region and the lists from their text, joining the lists and passing them on, the refusals, the count in the report's first line, that the rule on bands, which is proved in terms of sums, gives the variances that NOTES.md describes, which color each mosaic has in each corner, that every shot taken twice is found and paired, that the quicker vector code takes on the strips of rows that it should, and that a pair which is rewritten during a run is never used half old and half new, if its modification time shows the change. The built program's sums are also compared with Python's.

**Fits.** It's proved that:
- A pair, lit or dark, passes the checks for a channel just if all of these hold:
  - At most 1 in 1,000 of that channel's values are clipped, counting both frames together.
  - No channel shows mismatched lighting, by its means or by bands.
  - The channel has some random noise.
  - If the pair is lit, neither frame has over 1% more signal than the other in that channel.
- A pair that passes gives the channel the exact sums of its unclipped pixels.
- The points that a channel's gain is fitted to are its own sums, from pairs that passed.
- Its noise floor and its step are its own, from one of the three shortest dark pairs that passed. That's the shortest with at most 5% more noise than each of the three, and no shorter exposure is fitted.
- Its limit rests only on its own sums from pairs that passed, the white level, and the times of exposures that clipped in that channel and weren't mismatched.
- So a lit pair that's banded in an unclipped channel is in no channel's fit or limit.
- If a channel clips at white after its last linear exposure, it only `bends` if a usable exposure lies between the two.
- The only pairs left unread are dark ones, and no sums that they could have would change a figure, or what became of an exposure.
- Adding any fixed pattern to both frames leaves their random noise as it was, unless it changes which pixels are clipped.

Only tested: the formulas for the gain, the noise, the limit, DSNU and PRNU, which are held to ideal data and to the simulated sensor's true values, and which of the exposures that passed are then left out as too dim, off the line or off the trend. That includes where the line is drawn, which runs off it end the range, that exposures after the clipping don't move a limit's estimate or interval, and that scatter doesn't bias the gain. So nothing proves that a good sweep gets figures, or that a limit's interval holds the true one. The checks for mismatched lighting only compare a pair's two frames, so a pair whose frames are both too dim or too bright passes them, and can move a limit.

**Ranges and advice.** It's proved that:
- A noise floor under half its step counts as half a step, and any other as it was measured, in a channel's printed range and in each range that the advice and its warning compare. A mode's range is its worst channel's.
- A channel's row has `<`, `>` and no DSNU if its noise floor is a bound, and otherwise the noise and the range as they were measured.
- A mode is only chosen for an ISO if each of its four channels has at least 5 exposures in its noise fit there. Every such mode is weighed, and if an ISO has one, a mode is chosen.
- When two modes are compared, the one that's passed over never has over 0.1 stop more range, by the estimates above. Its true range may be more.

Only tested: that a slight lead keeps the mode in use, when the warning is given, laying the rows out as tables, and the recommendation's sentences, with their numbers and their note of the largest bound.

**CSV.** It's proved that:
- A row is made of 13 cells, and begins with its ISO, mode and channel.
- Each figure's cell is the same as the report's, with two exceptions. A channel with no figures has all eight empty. One whose noise floor is under half its step has its noise, DSNU and range empty.
- The list of recommended settings, from which `yes` and `no` are filled in, is just what the advice chose.

Only tested: that each row gets its own setting's figures and its own `yes` or `no`, that each figure is under the right heading, that it's a plain number, that no cell has a comma or quotes, the note, and the refusal of `--exposures`. The whole CSV is compared with the printed report, on generated sensors and in the built program.

**Finding bad pixels** is only tested, against plain versions of its rule in Stet and, for unshifted values, in Python. Two parts are proved: the vector code's median of eight values is the lower middle one, and the search for steps is right for the rows that it's given.

**Your frames.** The compiler checks that the only files opened for writing are new ones.

Outside the vector code, integer overflow is checked at run time.

## Changing it
src/main.stet has the commands. `analyze` finds the frames (folders.stet), sums each pair (sweep_files.stet and pair_files.stet), turns away spoiled pairs (screen.stet), fits each channel (transfer.stet), chooses the modes (advice.stet) and prints the result (report.stet). Longer proofs are in src/proofs/.

A module's tests are beside it, src/end_to_end/ has a file of whole runs for each feature, and the scripts in test/ try the built program. A change has to pass `stet prove --thorough` and `stet test --thorough --scripts`.

In the code, a strip is the rows that are read at a time, a band is what flicker leaves, and a step is the spacing of a channel's values.
