# Reviews

## 2027-01-08, at 1953bd4
One bug, and six questions for the owner.

### Tried
- 900 random sessions of small frames, at 8 to 16 bits, with every mosaic, odd regions, lists, stuck pixels and spoiled pairs. None crashed. The CSV always agreed with the report, and `sums`, `sums --plain` and `defects` with a separate model in Python.
- Sweeps from a separately written sensor, with known figures: hard and soft saturation, row noise, dark current, falloff, a quiet 10-bit sensor, even and whole-stop steps, shutter lag, and faults of the lamp.
- Files: links, pipes, names that aren't UTF-8, copies of frames, a session inside another, odd lists, a full disk, and a frame that's cut short, removed or replaced during a run.
- Size: a pair of 65,534 pixels a side with extreme values (right sums, 5 s), a list of 4.9 million pixels (0.3 s), and 5,000 exposures in one setting (0.4 s).

### Bug: a dim pair after the range has clipped turns the clip into a false bend
**Input.** Make the lamp dimmer for both frames of a setting's last exposure, long after it has clipped:

    tmp/noisebench simulate --out tmp/frames
    python3 - <<'END'
    import array
    for frame in "ab":
        name = f"tmp/frames/iso200-low-%06dus-lit-{frame}.raw"
        header = open(name % 32246, "rb").read(24)
        pixels = array.array("H", open(name % 10157, "rb").read()[24:])
        open(name % 32246, "wb").write(header + array.array("H", [p + 100 for p in pixels]).tobytes())
    END
    tmp/noisebench analyze tmp/frames --exposures

**Right answer.** At ISO 200 in low gain, Gr is on the line up to 10,157 us, and the listing has the next four exposures as `clipped at white`. So its range ended by clipping at 12,797 us, and a later shot can't move that. Its row should stay as it is for the unspoiled session, and the advice at 11.50 stops:

    Gr  0.2983   1.22   4.09  1.57  1.01    3682   12345  11.56   11/18  clips in 3047-3839 DN

**What it did.** All four channels say `bends`, though this setting is linear up to white, and the advice has 11.23 stops. The greens' interval leaves out the true limit, and ends 700 DN below the white that they were seen to reach. The pair is listed as `past the linear limit`, and nothing marks it as spoiled.

    Gr  0.2986   1.22   4.08  1.57  0.97    3050   10215  11.29   10/18  bends in 3047-3147 DN

A much dimmer pair does the same, with a wider interval. It can change the advice: with modes of 11.21 and 11.17 stops, "use low gain" became "use high gain, with 11.16 stops against 10.95". NOTES.md lets a run off the line end the range, but this range had already ended.

### For the owner to decide
Each of these follows the rules as they're written, or a common convention, and could still mislead.
1. **Should `--defects` be refused if it's given twice?** Only the last list is used, with no message, even if the first doesn't exist. The job makes two lists, so it's an easy slip. With ten hot pixels, `--defects hot.txt --defects dim.txt` gave a DSNU of 36.22 e- for a true 1.53. The report's count of listed pixels hints at it, and the CSV has none.
2. **Should shutter lag still be left as it is?** README.md says that it can leave too few valid exposures. A little less gives wrong figures instead. With 40 us of lag in a sweep from 381, a linear sensor of 11.21 stops read `bends in 1544-1940 DN` and 10.05, and the other mode, of 10.49, was recommended with no warning. With 20 us in a sweep from 95, it read 9.03.
3. **Should a saturated channel count as banded?** Where a sensor saturates below white, its shot noise goes and its own row noise passes for flicker. With a steady lamp, green saturating at 800 DN, and 0.7 DN of row noise beside 1.5 of other read noise, six pairs were `mismatched lighting`. Red and blue were then `not reached`, and the mode had 7.87 stops for a true 8.8.
4. **Should the CSV say when its choice is in doubt?** With low gain's sweep stopped early, it had `yes` for high gain at 10.5 stops, though low gain truly has 11.2. The report warns that more exposures could change that. The CSV only has `not reached` in the other mode's notes.
5. **Should a list whose lines end in CR alone be refused?** Some spreadsheets save those. `1,1,high` CR `2,2,low` counts as one pixel with text after it, and if the first line is a comment, as none.
6. **Should one oddly quiet dark pair set the noise floor?** If one of the three shortest has 0.67 DN and every other dark pair 1.5, the other two are blamed for extra noise, and 11.2 stops read 12.4.

README.md's limits on falloff, clusters, faint bands, unlisted hot pixels, coarse steps and three spoiled dark pairs were seen, about as it describes them. The owner has accepted those already.
