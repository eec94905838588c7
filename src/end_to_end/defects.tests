// The `defects` command.
import server/scenarios { CommandResult, run_command, write_file }
import ../main { refusal, with_tool }
import ./frame_helpers { black, full_signal, one_cell, write_frame, write_signals, write_spots }

test "defects lists what's over the limit in both frames, and on the same side" with scenarios {
  both = [(0, 0, 512), (7, 0, -black), (2, 4, 11), (8, 9, -10), (11, 9, full_signal)]
  with_tool(() => {
    write_spots("a", both + [(6, 2, 11), (9, 4, 768), (4, 5, -11), (3, 7, 40)])
    write_spots("b", both + [(6, 2, 10), (4, 5, -12), (3, 7, -40)])
    found = run_command("defects a b")
    expect found == CommandResult { stdout: "0,0,high\n7,0,low\n2,4,high\n4,5,low\n11,9,high\n" }

    write_file("bad.txt", found.stdout + found.stdout)
    expect run_command("sums a b --defects bad.txt").stdout.contains("\nR,28,")
  })
}

// Blue's step is 1, and the others' is 4. A pixel that's clipped in one frame has no say in it.
test "defects lists only what's over 10 of its channel's steps" with scenarios {
  both = [(2, 2, 12), (8, 2, 40), (5, 4, -44), (12, 6, 44), (3, 7, 12), (11, 8, -12), (6, 9, 16)]
  with_tool(() => {
    write_spots("a", both + [(4, 10, full_signal)], 16, 12)
    write_spots("b", both + [(14, 0, 4), (15, 0, 4), (14, 1, 4), (15, 1, 1)], 16, 12)
    expect run_command("defects a b") == CommandResult { stdout: "5,4,low\n12,6,high\n3,7,high\n" }
  })
}

test "defects prints nothing if it finds none, as where no pixel has a neighbor" with scenarios {
  with_tool(() => {
    write_spots("flat", [])
    write_spots("a", [(3, 3, 900)])
    expect run_command("defects a flat") == CommandResult {}
    expect run_command("defects a a --region 3,3,2,2") == CommandResult {}
  })
}

test "defects refuses frames of two grids, and a region that doesn't fit" with scenarios {
  with_tool(() => {
    write_spots("a", [])
    write_frame("b", one_cell, [1, 2, 3, 4])
    expect run_command("defects a b")
      == refusal(`"b": its size, mosaic or levels aren't those of a`)
    expect run_command("defects a a --region 1,0,12,2")
      == refusal(`the region "1,0,12,2" doesn't fit in frames of 12 by 10`)
  })
}

// A lit pair with a lens's falloff, in DN above black. Each row begins with two more, at white.
const sloped_first = """
   776 1035  775 1029  769 1022  764 1018  763 1018  758 1016  758 1006  749 1006  748 1000
  1288 1547 1283 1539 1280 1533 1281 1534 1277 1527 1273 1523 1264 1518 1261 1515 1260 1515
   780 1030  770 1030  770 1022  767 1019  762 1013  755 1009  753 1006  746 1006  748 1000
  1285 1541 1285 1540 1279 1587 1279 1531 1270 1526 1268 1523 1263 1518 1260 1512 1254 1509
   778 1026  768 1022  767 1023  762 1018  760 1015  755 1011  750 1003  749  999  740  997
  1288 1540 1281 1534 1277 1532 1276 1529 1269 1526 1267 1518 1261 1513 1261 1509 1000 1506
   774 1028  772 1021  762 1018  759 1014  757 1008  494 1006  751 1000  744 1001  743  994
  1283 1537 1278 1537 1278 1530 1275 1529 1269 1524 1267 1515 1259 1515 1254 1510 1251 1504
   772 1023  766 1022  760 1016  756 1013  753 1008  754 1008  746 1000  744 1250  739  991
  1279 1533 1275 1529 1276 1526 1286 1526 1264 1521 1259 1517 1258 1513 1252 1507 1247 1501
   768 1026  765 1021  759 1015  755 1009  753 1007  749 1000  743  999  741  993  739  991
  1280 1532 1273 1527 1271 1525 1266 1523 1262 1521 1258 1514 1259 1509 1250 1505 1245 1501
   768  765  765 1019  762 1016  757 1011  748 1005  747  998  743  995  742  994  733  988
  1278 1535 1276 1527 1273 1524 1267 1518 1264 1519 1260 1515 1253 1507 1250 1504 1243 1503
  """

const sloped_second = """
   781 1031  772 1029  772 1023  770 1020  765 1020  756 1016  753 1011  753 1005  748 1001
  1290 1542 1289 1537 1280 1534 1275 1533 1273 1525 1270 1527 1269 1523 1262 1514 1259 1509
   779 1032  772 1030  770 1026  768 1019  762 1015  754 1008  750 1009  750 1000  745 1000
  1289 1545 1282 1535 1279 1581 1279 1531 1269 1525 1271 1521 1267 1515 1257 1515 1256 1510
   774 1029  769 1028  767 1024  763 1014  756 1010  756 1012  750 1006  747 1001  746  999
  1283 1542 1280 1538 1277 1535 1274 1528 1267 1527 1267 1518 1261 1519 1256 1510 1000 1506
   776 1026  768 1024  762 1021  759 1012  759 1010  494 1008  746 1003  748 1001  742  995
  1285 1536 1280 1537 1275 1529 1270 1529 1266 1525 1266 1515 1262 1511 1257 1509 1253 1506
   770 1028  768 1024  763 1018  760 1013  755 1007  750 1008  748 1000  745 1252  737  993
  1280 1538 1281 1533 1272 1527 1284 1522 1267 1523 1261 1518 1259 1509 1251 1508 1252 1502
   768 1022  763 1018  758 1016  754 1012  756 1010  746 1006  744 1002  744  992  735  989
  1282 1535 1273 1533 1269 1524 1270 1522 1266 1520 1258 1515 1259 1513 1254 1505 1251 1504
   765  765  765 1015  758 1012  753 1011  750 1006  749 1002  743 1000  739  994  735  992
  1278 1532 1275 1525 1269 1522 1267 1520 1264 1517 1259 1515 1253 1508 1250 1505 1243 1498
  """

test "defects searches only the region, and refuses one that's over 5% clipped" with scenarios {
  with_tool(() => {
    for (name, rows) in [("a", sloped_first), ("b", sloped_second)] {
      write_signals(name, :gbrg, rows.lines().map(row => {
        [full_signal, full_signal] + row.words().filter_map(word => word.to_int())
      }))
    }

    expect run_command("defects a b --region 3,1,14,12")
      == CommandResult { stdout: "7,3,high\n12,6,low\n3,12,low\n" }
    expect run_command("defects a b")
      == refusal("over 5% of channel R is clipped, so good pixels could stand out")
  })
}
