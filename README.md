# noisebench

Reduces pairs of evenly lit test frames to a camera sensor's gain, noise floor and usable range at each sensitivity setting, and says when to switch between its two gain modes.

    stet build -o tmp/noisebench
    tmp/noisebench simulate --out tmp/frames         # a session from the invented sensor
    tmp/noisebench analyze tmp/frames
    tmp/noisebench analyze tmp/frames --exposures    # also what became of each exposure
    tmp/noisebench sums tmp/frames/iso100-low-012000us-lit-?.raw    # --plain leaves out SIMD

The report ends like this:

    ISO 800, high gain
          gain  noise  noise  DSNU  PRNU  usable  usable  range  fitted  limit
         DN/e-     DN     e-    e-     %      DN      e-  stops
    R   1.2575   1.59   1.26  1.50  1.02    3596    2859  11.14   13/18  clips in 3048-3839 DN
    Gr  1.1931   1.53   1.28  1.50  0.98    3598    3015  11.20   11/18  clips in 3048-3839 DN
    Gb  1.1901   1.53   1.29  1.50  1.00    3597    3022  11.19   11/18  clips in 3048-3839 DN
    B   1.1467   1.47   1.28  1.50  0.97    3601    3141  11.26   14/18  clips in 2895-3648 DN
    Left out of one or more channels: mismatched lighting (1), clipped at white (5)

    Recommendation
    ISO 100: use low gain, with 11.71 stops against 9.90.
    ISO 200: stay in low gain, with 11.50 stops against 10.81.
    ISO 400: switch to high gain, with 11.54 stops against 10.72.
    ISO 800: stay in high gain, with 11.14 stops against 9.78.

DN is a raw pixel value, and e- is electrons. `noise` is the random noise in darkness. DSNU and PRNU are the fixed variation between pixels, in darkness and in their response to light. `usable` is the signal at which the response bends by 2% or clips. It's an estimate within the interval under `limit`, which closer exposures narrow. `range` is the dynamic range, from `noise` up to `usable`.

Whole pixel values can't settle a noise floor under 0.5 DN, as a quiet 10-bit sensor may have, so it's counted as 0.5 DN. That channel's row shows bounds, and no DSNU:

          gain  noise   noise  DSNU  PRNU  usable  usable   range  fitted  limit
         DN/e-     DN      e-    e-     %      DN      e-   stops
    R   0.0398  <0.50  <12.55     -  0.00     813   20416  >10.67     5/7  clips in 800-831 DN

The gain can be several percent off in such a channel. The recommendation, its margin and its warning use the range so counted, and the ISO's line ends with `Noise under 0.5 DN was counted as 0.5.`

The exit code is 0 for a report, even one that can recommend nothing, 2 for a bad command line or file, and 3 if output was lost.

## Frames
At each ISO and mode, photograph darkness and the light at each exposure time, twice each, until every color has saturated. Steps of a third of a stop work well. Put the frames in one folder, under any names that end in `.raw`. All numbers are unsigned and little-endian.

| Offset | Bytes | Holds |
|-|-|-|
| 0 | 4 | `NBR1` |
| 4, 6 | 2 each | Width and height, both even |
| 8, 10 | 2 each | Black level and white level |
| 12 | 2 | Mosaic: 0 RGGB, 1 GRBG, 2 GBRG, 3 BGGR |
| 14 | 2 | ISO |
| 16 | 2 | Gain mode: 0 low, 1 high |
| 18 | 2 | Scene: 0 dark, 1 lit |
| 20 | 4 | Exposure time in microseconds |
| 24 | 2 each | The pixels, row by row |

A session of 576 frames of 12 megapixels (14 GB, already cached) took 0.5 to 0.8 s and under 5 MB on four cores. About 85% of that is the system reading the files out of its cache. Pixels of over 14 bits are summed more slowly, and take about half as long again in all.

## How sure it is
Proved, for runs that finish, and given each pair's sums:
- A channel's gain is fitted only to that channel's sums.
- No fit uses a pair in which over 1 in 1,000 of the channel's pixels are clipped.
- No fit uses a lit pair in which one frame's mean signal in that channel is over 1% above the other's.
- A mode is only chosen for an ISO if each of its four channels has at least 5 valid exposures there.
- The noise floor that's worked out for a channel is never under 0.5 DN.

Also proved: no header can crash the decoder, and the only files opened for writing are new ones.

Only tested:
- The SIMD sums and clipped counts equal the plain ones, and each pixel goes to its own channel. The built program is also compared with Python.
- Good pairs are accepted, mismatched dark pairs are left out, and a mismatch in one channel takes the pair out of the others.
- A channel's noise floor and limit come from its own sums.
- Fixed variation isn't counted as random noise, and the figures match ideal data and the simulated sensor's true values.
- Every range that's printed or compared uses the noise floor as it's counted. One under 0.5 DN is marked as a bound, and any other is left as it was measured.
- Leaving a dark pair unread, when its lit pair is of no use and it can't give the noise floor, changes no figure.
- Pairing the files, choosing the better of two valid modes, and the printed report.

Outside the vector lanes, integer overflow is checked at run time. NOTES.md has the thresholds.
