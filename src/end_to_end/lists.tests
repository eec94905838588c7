// Leaving out the pixels that --defects lists.
import server/scenarios { CommandResult, run_command, write_file }
import ../main { refusal, with_tool }
import ./frame_helpers { black, full_signal, grid_of, write_pair, write_ramps, write_signals }
import ./sweep_helpers {
  FlatPair, quiet_darkness, quiet_series, with_darks, write_hand_worked_sweep,
}

test "sums leaves out the listed pixels of a region with an odd corner" with scenarios {
  expected = """
    channel,pixels,first,second,squared_differences,products,at_white,at_zero
    R,4,34144,34151,21,291512989,0,0
    Gr,6,49676,53081,11498927,439397142,1,0
    Gb,6,45210,53473,68161555,408852356,0,1
    B,5,43961,43972,31,386610766,0,0

    """

  with_tool(() => {
    write_signals("a", :grbg, [
      [-black, 259, 6, 265, 12, 271, 18, 277],
      [517, 776, full_signal, 782, 529, 788, 535, 794],
      [10, 269, 16, 275, 0, 281, 28, 287],
      [527, 786, 533, -black, 539, 798, 545, 804],
      [20, 279, 26, 285, 32, 291, 38, 297],
      [537, 796, 543, 802, 549, 808, 555, 814],
    ])
    write_signals("b", :grbg, [
      [-black, 259, 6, 265, 12, 271, 18, 277],
      [517, 777, full_signal, 785, 533, 788, 536, 796],
      [10, 271, 20, 276, full_signal, 281, 30, 291],
      [527, 789, 534, 0, 541, 798, 548, 805],
      [20, 283, 29, 287, 33, 291, 42, 300],
      [537, 796, 543, 802, 549, 808, 555, 814],
    ])
    write_file(
      "bad.txt",
      "# from the data sheet\r\n5,4\r\n\r\n 2 , 1 ,stuck, at white\n7,5,low\n5,4,high\n1,2",
    )
    expect run_command("sums a b --region 1,1,6,4 --defects bad.txt{each("", " --plain")}")
      == CommandResult { stdout: expected }
  })
}

test "sums leaves out the pixels of two lists, and one that's on both only once" with scenarios {
  expected = """
    channel,pixels,first,second,squared_differences,products,at_white,at_zero
    R,11,91090,91062,3320,754076564,0,0
    Gr,10,82808,82832,2776,685915974,0,0
    Gb,11,91031,91083,2424,753762459,0,0
    B,11,91030,91065,4859,753604082,0,0

    """

  with_tool(() => {
    write_ramps()
    write_file("dark.txt", "0,0,high\n5,4,high")
    write_file("lit.txt", "# from a spreadsheet\r1,2,high\r3,3,low\r\r5,4\r\n6,1,low\r")
    expect run_command("sums a b --defects dark.txt --defects lit.txt")
      == CommandResult { stdout: expected }
  })
}

type Coordinate = Int where 0 <= it < 8

// Twelve pixels are too few to empty a channel. A list may have none, or share some with another.
test "several lists leave out what one list of all their pixels does" (
  lists: [[(Coordinate, Coordinate)?; 4]; 3],
) with scenarios {
  command = each("sums in/low-3-lit-a.raw in/low-3-lit-b.raw", "analyze in")
  with_tool(() => {
    write_hand_worked_sweep()
    var joined = "", options = ""
    for at, places in lists {
      text = places.filter_map(place => place).map(((x, y)) => "{x},{y}").join("\n")
      write_file("{at}.txt", text)
      joined.add("{text}\n")
      options.add(" --defects {at}.txt")
    }

    write_file("all.txt", joined)
    expected = run_command("{command} --defects all.txt")
    expect expected.exit_code == 0
    expect run_command("{command}{options}") == expected
  })
}

// It has a stuck pixel, a hot one and a dead one. In the light, one row of Gr blinks.
fn write_flawed_pair(pair: FlatPair) {
  write_pair(pair.shot(), grid_of(16, 6), (x, y) => {
    if (x, y) == (4, 0) { return (full_signal, full_signal) }
    if (x, y) == (9, 3) { return (0, 0) }
    signal = pair.signal + if (x, y) == (6, 0) { 1024 } else { 0 }
    blink = if pair.scene is :lit and y == 2 and x % 2 == 1 { 256 } else { 0 }
    (min(signal, full_signal), min(signal + pair.difference_at(x, y) + blink, full_signal))
  })
}

test "listed pixels count toward no clipping, lighting, bands or figures" with scenarios {
  expected = """
    Region 0,0,16,6; listed pixels left out: 11

    ISO 100, low gain
          gain  noise  noise  DSNU  PRNU  usable  usable  range  fitted  limit
         DN/e-     DN     e-    e-     %      DN      e-  stops
    R   0.0214   1.45  67.79  0.00  0.00    3364  157574  11.18     7/9  clips in 3072-3391 DN
    Gr  0.0216   1.46  67.47  0.00  0.00    3364  155415  11.17     7/9  clips in 3072-3391 DN
    Gb  0.0212   1.44  68.22  0.00  0.00    3365  158882  11.19     7/9  clips in 3072-3391 DN
    B   0.0211   1.44  68.47  0.00  0.00    3365  159460  11.19     7/9  clips in 3072-3391 DN
    Left out of one or more channels: clipped at white (1)

    Recommendation
    ISO 100: use low gain, with 11.17 stops. The other mode has too few valid exposures to compare.

    """

  with_tool(() => {
    for pair in with_darks(quiet_series, quiet_darkness) { write_flawed_pair(pair) }

    write_file(
      "bad.txt",
      "4,0,high\n6,0,high\n9,3,low\n1,2\n3,2\n5,2\n7,2\n9,2\n11,2\n13,2\n15,2\n",
    )
    expect run_command("analyze in --defects bad.txt") == CommandResult { stdout: expected }
  })
}

// Each channel has 500 pixels, so one clipped value is just allowed, until red loses a pixel.
test "the 1 in 1,000 that may clip is of the pixels that are left" with scenarios {
  expected = """
    Region 0,0,20,100; listed pixels left out: 1

    ISO 100, low gain
         gain  noise  noise  DSNU  PRNU  usable  usable  range  fitted  limit
        DN/e-     DN     e-    e-     %      DN      e-  stops
    R       -      -      -     -     -       -       -      -     0/2  too few valid exposures
    Gr      -      -      -     -     -       -       -      -     0/2  too few valid exposures
    Gb      -      -      -     -     -       -       -      -     0/2  too few valid exposures
    B       -      -      -     -     -       -       -      -     0/2  too few valid exposures
    Left out of one or more channels: no dark pair (2), clipped at white (1)

    Recommendation
    ISO 100: no mode has enough valid exposures.

    """

  with_tool(() => {
    for (pair, clipped_x) in [
      (FlatPair(5, 256, [3, 4, 4, 4, 4]), 1),
      (FlatPair(10, 512, [5, 5, 5, 5, 5]), 0),
    ] {
      write_pair(pair.shot(), grid_of(20, 100), (x, y) => {
        first = if (x, y) == (clipped_x, 0) { full_signal } else { pair.signal }
        (first, pair.signal + pair.difference_at(x, y))
      })
    }

    write_file("bad.txt", "8,8\n")
    expect run_command("analyze in --defects bad.txt") == CommandResult { stdout: expected }
    expect not run_command("analyze in").stdout.contains("clipped")
  })
}

test "a list is refused if it's missing, has a bad line or leaves a channel no pixel"
    with scenarios {
  command = "{each("sums in/low-3-lit-a.raw in/low-3-lit-b.raw", "analyze in")} --defects bad.txt"
  with_tool(() => {
    write_hand_worked_sweep()
    expect run_command(command) == refusal(`"bad.txt": no such file or folder`)
    write_file("bad.txt", "7,5\n8,5\n")
    expect run_command(command) == refusal(`"bad.txt": line 2: that pixel is outside the frames`)
    write_file("bad.txt", "# note\r\n\r\n1,1\r\n1;2\r\n")
    expect run_command(command) == refusal(`"bad.txt": line 4: expected x,y`)
    write_file("bad.txt", "3,3\n")
    expect run_command(command).exit_code == 0
    expect run_command("{command} --region 2,3,2,2")
      == refusal(`"bad.txt": it leaves a channel no pixel to measure`)
  })
}

test "each of several lists is checked, and so is what they leave together" with scenarios {
  command = each("sums in/low-3-lit-a.raw in/low-3-lit-b.raw", "analyze in")
  (first, second) = each(("bad.txt", "good.txt"), ("good.txt", "bad.txt"))
  both = "{command} --region 0,0,4,2 --defects {first} --defects {second}"
  with_tool(() => {
    write_hand_worked_sweep()
    write_file("good.txt", "# note\n0,0\n")
    expect run_command(both) == refusal(`"bad.txt": no such file or folder`)
    write_file("bad.txt", "8,5\n")
    expect run_command(both) == refusal(`"bad.txt": line 1: that pixel is outside the frames`)
    write_file("bad.txt", "1,1\r1;2\r")
    expect run_command(both) == refusal(`"bad.txt": line 2: expected x,y`)
    write_file("bad.txt", "2,0\n")
    expect run_command(both)
      == refusal("\"{first}, {second}\": together they leave a channel no pixel to measure")
  })
}

test "a refusal names the missing list, the bad line, or all lists that empty a channel"
    with scenarios {
  both = "--defects dark.txt --defects lit.txt"
  with_tool(() => {
    write_ramps()
    write_file("lit.txt", "1,2\n")
    expect run_command("sums a b {both}") == refusal(`"dark.txt": no such file or folder`)

    write_file("bad.txt", "# note\r1,1\r\n\r2,2\n3;3\r")
    expect run_command("sums a b --defects bad.txt") == refusal(`"bad.txt": line 5: expected x,y`)

    write_file("dark.txt", "0,0\n")
    write_file("lit.txt", "2,0\n")
    expect run_command("sums a b --region 0,0,4,2 {both}")
      == refusal(`"dark.txt, lit.txt": together they leave a channel no pixel to measure`)
  })
}
