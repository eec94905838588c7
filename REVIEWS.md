# Reviews

## 2027-01-08, at 1953bd4
One bug, and six questions for the owner.

### Tried
- 900 random sessions of small frames, at 8 to 16 bits, with every mosaic, odd regions, lists, stuck pixels and spoiled pairs. None crashed. The CSV always agreed with the report, and `sums`, `sums --plain` and `defects` with a separate model in Python.
- Sweeps from a separately written sensor, with known figures: hard and soft saturation, row noise, dark current, falloff, a quiet 10-bit sensor, even and whole-stop steps, shutter lag, and faults of the lamp.
- Files: links, pipes, names that aren't UTF-8, copies of frames, a session inside another, odd lists, a full disk, and a frame that's cut short, removed or replaced during a run.
- Size: a pair of 65,534 pixels a side with extreme values (right sums, 5 s), a list of 4.9 million pixels (0.3 s), and 5,000 exposures in one setting (0.4 s).

### Bug: a dim pair after the range has clipped turns the clip into a false bend
**Input.** Make the lamp dimmer for both frames of a setting's last exposure, long after it has clipped:

    tmp/noisebench simulate --out tmp/frames
    python3 - <<'END'
    import array
    for frame in "ab":
        name = f"tmp/frames/iso200-low-%06dus-lit-{frame}.raw"
        header = open(name % 32246, "rb").read(24)
        pixels = array.array("H", open(name % 10157, "rb").read()[24:])
        open(name % 32246, "wb").write(header + array.array("H", [p + 100 for p in pixels]).tobytes())
    END
    tmp/noisebench analyze tmp/frames --exposures

**Right answer.** At ISO 200 in low gain, Gr is on the line up to 10,157 us, and the listing has the next four exposures as `clipped at white`. So its range ended by clipping at 12,797 us, and a later shot can't move that. Its row should stay as it is for the unspoiled session, and the advice at 11.50 stops:

    Gr  0.2983   1.22   4.09  1.57  1.01    3682   12345  11.56   11/18  clips in 3047-3839 DN

**What it did.** All four channels say `bends`, though this setting is linear up to white, and the advice has 11.23 stops. The greens' interval leaves out the true limit, and ends 700 DN below the white that they were seen to reach. The pair is listed as `past the linear limit`, and nothing marks it as spoiled.

    Gr  0.2986   1.22   4.08  1.57  0.97    3050   10215  11.29   10/18  bends in 3047-3147 DN

A much dimmer pair does the same, with a wider interval. It can change the advice: with modes of 11.21 and 11.17 stops, "use low gain" became "use high gain, with 11.16 stops against 10.95". NOTES.md lets a run off the line end the range, but this range had already ended.

### For the owner to decide
Each of these follows the rules as they're written, or a common convention, and could still mislead.
1. **Should `--defects` be refused if it's given twice?** Only the last list is used, with no message, even if the first doesn't exist. The job makes two lists, so it's an easy slip. With ten hot pixels, `--defects hot.txt --defects dim.txt` gave a DSNU of 36.22 e- for a true 1.53. The report's count of listed pixels hints at it, and the CSV has none.
2. **Should shutter lag still be left as it is?** README.md says that it can leave too few valid exposures. A little less gives wrong figures instead. With 40 us of lag in a sweep from 381, a linear sensor of 11.21 stops read `bends in 1544-1940 DN` and 10.05, and the other mode, of 10.49, was recommended with no warning. With 20 us in a sweep from 95, it read 9.03.
3. **Should a saturated channel count as banded?** Where a sensor saturates below white, its shot noise goes and its own row noise passes for flicker. With a steady lamp, green saturating at 800 DN, and 0.7 DN of row noise beside 1.5 of other read noise, six pairs were `mismatched lighting`. Red and blue were then `not reached`, and the mode had 7.87 stops for a true 8.8.
4. **Should the CSV say when its choice is in doubt?** With low gain's sweep stopped early, it had `yes` for high gain at 10.5 stops, though low gain truly has 11.2. The report warns that more exposures could change that. The CSV only has `not reached` in the other mode's notes.
5. **Should a list whose lines end in CR alone be refused?** Some spreadsheets save those. `1,1,high` CR `2,2,low` counts as one pixel with text after it, and if the first line is a comment, as none.
6. **Should one oddly quiet dark pair set the noise floor?** If one of the three shortest has 0.67 DN and every other dark pair 1.5, the other two are blamed for extra noise, and 11.2 stops read 12.4.

README.md's limits on falloff, clusters, faint bands, unlisted hot pixels, coarse steps and three spoiled dark pairs were seen, about as it describes them. The owner has accepted those already.

## 2027-01-08, at 0d2b8c2
One minor bug, and seven more questions for the owner. The code hasn't changed since the review above, so its bug and its questions are still open.

### Tried
- Regions from 4 by 4 to 128 by 96, all over the simulated session, against the sensor's true figures.
- 260 sweeps of unspoiled sensors from a separate simulator, at 8 to 14 bits, over 6 to 12 stops, with 1 to 6 steps a stop. None crashed. The gain was within 8% wherever the noise floor was measurable, and at worst 13% off where it wasn't. About one in five had a channel with no figures. Most of those were too quiet for whole pixel values, or had a well of only 300 e-.
- Shifted bit depths, a black level that drifts, knees, a converter that stops short of white, row noise in darkness, a light leak, a shadow, and exposures of up to 50 minutes.
- `sums` of very wide and very tall frames, with odd regions and a whole row listed. It matched Python, both here and under valgrind, which has no AVX-512.
- A 12-megapixel sweep with falloff, and a list of all that's outside a circle (1.2 million pixels, 0.2 s). `defects` listed no good pixel in it.
- Odd paths, options and lists, and closed or full outputs. Each worked, or ended with a message.

### Bug: a small region makes the gain read low
**Input.** This measures the simulated session in tiles of 16 by 16, and averages each gain over its true value:

    tmp/noisebench simulate --out tmp/frames
    for y in $(seq 0 16 176); do for x in $(seq 0 16 240); do
        tmp/noisebench analyze tmp/frames --region $x,$y,16,16 --csv
    done; done | awk -F, '$4 + 0 > 0 {
        sum += $4 / (0.0015 * $1 * ($3 == "R" ? 1.05 : $3 == "B" ? 0.95 : 1)); n++
    } END { print sum / n }'

**Right answer.** Close to 1. The tiles are the same evenly lit pixels that give the true gain as a whole frame, so fewer of them should scatter the gain, and not shift it. The plain mean of added variance over signal, in the very exposures that `--exposures` lists as `fitted`, is 0.993 of the truth.

**What it did.** It prints 0.937, and 84% of the gains are too low. Every figure in electrons is then too high. Nothing warns of it, and README.md advises a small region without giving a least size.

| Region | Gain, of the truth | The plain mean |
|-|-|-|
| 16 by 4, as in the region ticket's example | 0.748 | 0.945 |
| 16 by 16 | 0.937 | 0.993 |
| 32 by 32 | 0.984 | 1.000 |
| 64 by 64 | 0.995 | 1.000 |
| 128 by 96, as in README.md | 0.998 | 0.999 |

So it hardly matters from 64 by 64 up. Stops don't depend on the gain.

### For the owner to decide
Each of these follows the rules as they're written. Unless it says otherwise, the sensor has 12 bits, 0.3 DN/e- and 11.53 stops.
1. **Should the 0.5 DN limit be half of the frames' real step?** If 10-bit values are stored shifted up to 16 bits, the impossible range of the quiet-sensor ticket comes back. That ticket's sensor reads `>10.85` stops as it is. With pixels and levels times 64, Gr read 0.44 e- of noise for a true 3.2, and 15.64 stops, as plain measurements. Times 4, it read `>12.85`.
2. **Should the line be drawn through exposures that are past a knee?** With evenly spaced times, most of them can be. A sensor that's linear to 900 DN, and then has 90% of the slope, rightly read `bends in 906-1119 DN` and 9.79 stops with thirds of a stop. With steps of 150 us, it read `bends in 1832-1872 DN`, 10.53 stops and a gain of 0.246, and its linear exposures were left out as off the line. With 80% of the slope, it got no figures.
3. **Should a drift in black between the dark and lit pairs be noticed?** It acts like shutter lag, but README.md doesn't name it. With black 2 DN higher in the lit frames, and a sweep from 2 DN, blue read `bends in 117-147 DN` and the mode 6.88 stops. A drift of 1 DN did no harm.
4. **Should a longer dark pair be checked for light?** Only the three shortest are compared. A leak of about 100 DN into both dark frames of green's last unclipped exposure turned `clips in 3629-3839 DN` into `bends in 2880-3524 DN`, and the mode had 11.38 stops. A larger leak gave 11.17.
5. **Should PRNU rest on one pair?** A shadow that took a quarter of the light from a sixteenth of both frames, in green's brightest fitted exposure alone, made its PRNU 6.23% for a true 1%. The pair was still `fitted`.
6. **Should a sensor's own row noise make dark pairs `mismatched lighting`?** NOTES.md says that it belongs in the noise floor, but it also moves a frame's mean by over half a DN. At 16 bits and 1024 by 384, with 6 DN of row noise beside 19 of other read noise, 15 dark pairs were left out and the mode got no figures.
7. **Should a few very dim exposures be able to void a channel?** In a sweep of the quiet 10-bit sensor from 25 us, blue's first exposure (0.5 DN) was on the line by chance, and rounding put the next few off it. All the rest, up to 813 DN, were `past the linear limit`, so the mode couldn't be recommended. It's rare: 1 of 40 more such sweeps lost a channel's limit. One quiet 8-bit sensor among the 260 got a false `bends in 90-143 DN`.
