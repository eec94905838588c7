// The listing of `analyze --exposures`.
import server/scenarios { run_command, write_file }
import ../main { with_tool }
import ./frame_helpers { full_signal, read_frame, retouch, write_frame }
import ./sweep_helpers { FlatPair, quiet_at_35, quiet_darkness, quiet_series, write_sweep }

// The quiet sensor's sweep, in which most exposures have something wrong with them.
fn write_spoiled_sweep() {
  longer = [
    quiet_at_35,
    FlatPair(45, 2304, [9, 10, 10, 10]),
    FlatPair(55, 2816, [10, 11, 11, 11]),
    FlatPair(65, 3072, [11, 11, 11, 12]),
    FlatPair(70, 3072, [11, 11, 11, 12]),
    FlatPair(75, full_signal, [0; 4]),
  ]

  write_sweep(quiet_series + longer, quiet_darkness)

  // These faults are in one channel each: red, Gb, blue and Gr.
  (dark, at_10, at_30) = (quiet_darkness[0], quiet_series[1].swings[0], quiet_series[5].swings[0])
  FlatPair { scene: :dark, micros: 5, signal: 0, swings: [[3; 4], dark, dark, dark] }.write()
  FlatPair { micros: 10, signal: 512, swings: [at_10, at_10, [15; 4], at_10] }.write()
  FlatPair { micros: 30, signal: 1536, swings: [at_30, at_30, at_30, [0; 4]] }.write()
  for name in ["in/low-35-lit-a.raw", "in/low-35-lit-b.raw"] {
    retouch(name, (x, y, pixel) => if (x, y) == (1, 0) { 0 } else { pixel })
  }

  // The lamp is too bright for one frame, and then for both.
  retouch("in/low-15-lit-b.raw", (_, _, pixel) => pixel + 256)
  FlatPair(20, 1280, [7, 7, 8, 8]).write()

  // One shot is taken three times, and another has no dark pair.
  (header, pixels) = read_frame("in/low-45-lit-a.raw")
  write_frame("in/again.raw", header, pixels)
  FlatPair(50, 2560, [9, 10, 11, 11]).write()
}

test "the listing says what became of each exposure, in each channel" with scenarios {
  expected = """
    ISO 100, low gain
          gain  noise  noise  DSNU  PRNU  usable  usable  range  fitted  limit
         DN/e-     DN     e-    e-     %      DN      e-  stops
    R   0.0216   1.46  67.75  0.00  0.00    3072  142504  11.04    5/16  bends in 3072-3072 DN
    Gr  0.0215   1.46  67.91  0.00  0.00    3072  142823  11.04    5/16  bends in 3072-3072 DN
    Gb  0.0215   1.46  68.00  0.00  0.00    3072  143025  11.04    5/16  bends in 3072-3072 DN
    B   0.0216   1.46  67.56  0.00  0.00    3072  142103  11.04    5/16  bends in 3072-3072 DN
    Left out of one or more channels: extra noise in the dark pair (1), mismatched lighting (1), signal off the line (1), no lit pair (1), no dark pair (1), clipped at white (2), clipped at zero (1), noise off the trend (1), no random noise (1)

        time us  signal DN  noise DN  outcome
    R         5          -         -  extra noise in the dark pair
    R        10      512.0      3.65  fitted
    R        15          -         -  mismatched lighting
    R        20     1280.0      5.49  signal off the line
    R        25     1280.0      5.49  fitted
    R        30     1536.0      5.89  fitted
    R        35     1792.0      6.40  fitted
    R        40     2048.0      6.76  fitted
    R        45          -         -  no lit pair
    R        50          -         -  no dark pair
    R        55     2816.0      7.86  linear, but near the limit
    R        60     3072.0      8.22  linear, but near the limit
    R        65     3072.0      8.22  past the linear limit
    R        70     3072.0      8.22  past the linear limit
    R        75          -         -  clipped at white
    R        80          -         -  clipped at white
    Gr        5      256.0      2.76  fitted
    Gr       10      512.0      3.65  fitted
    Gr       15          -         -  mismatched lighting
    Gr       20     1280.0      5.49  signal off the line
    Gr       25     1280.0      5.49  fitted
    Gr       30     1536.0      5.89  fitted
    Gr       35          -         -  clipped at zero
    Gr       40     2048.0      6.76  fitted
    Gr       45          -         -  no lit pair
    Gr       50          -         -  no dark pair
    Gr       55     2816.0      7.86  linear, but near the limit
    Gr       60     3072.0      8.22  linear, but near the limit
    Gr       65     3072.0      8.22  past the linear limit
    Gr       70     3072.0      8.22  past the linear limit
    Gr       75          -         -  clipped at white
    Gr       80          -         -  clipped at white
    Gb        5      256.0      2.76  fitted
    Gb       10      512.0     10.95  noise off the trend
    Gb       15          -         -  mismatched lighting
    Gb       20     1280.0      5.49  signal off the line
    Gb       25     1280.0      5.49  fitted
    Gb       30     1536.0      5.89  fitted
    Gb       35     1792.0      6.40  fitted
    Gb       40     2048.0      6.76  fitted
    Gb       45          -         -  no lit pair
    Gb       50          -         -  no dark pair
    Gb       55     2816.0      7.86  linear, but near the limit
    Gb       60     3072.0      8.22  linear, but near the limit
    Gb       65     3072.0      8.22  past the linear limit
    Gb       70     3072.0      8.22  past the linear limit
    Gb       75          -         -  clipped at white
    Gb       80          -         -  clipped at white
    B         5      256.0      2.76  fitted
    B        10      512.0      3.65  fitted
    B        15          -         -  mismatched lighting
    B        20     1280.0      5.49  signal off the line
    B        25     1280.0      5.49  fitted
    B        30          -         -  no random noise
    B        35     1792.0      6.40  fitted
    B        40     2048.0      6.76  fitted
    B        45          -         -  no lit pair
    B        50          -         -  no dark pair
    B        55     2816.0      7.86  linear, but near the limit
    B        60     3072.0      8.22  linear, but near the limit
    B        65     3072.0      8.22  past the linear limit
    B        70     3072.0      8.22  past the linear limit
    B        75          -         -  clipped at white
    B        80          -         -  clipped at white

    Recommendation
    ISO 100: use low gain, with 11.04 stops. The other mode has too few valid exposures to compare.

    """

  with_tool(() => {
    write_spoiled_sweep()
    write_file("in/._a.raw", "not a frame")
    write_file("in/old/a.raw", "not a frame")
    outcome = run_command("analyze in --exposures")
    expect (outcome.exit_code, outcome.stdout) == (0, expected)
    expect outcome.stderr.count("left out, since its shot wasn't taken exactly twice\n") == 3
  })
}
