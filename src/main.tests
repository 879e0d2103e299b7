// These tests run the real main on a simulated machine.
import server/scenarios { CommandResult, run_command, start_command }

// This is "N1E" in UTF-16.
const wide_text: [u8] = [0xff, 0xfe, 'N', 0, '1', 0, 'E', 0]

const usual_files: [(Str, [u8])] = [
  ("a.txt", "Old lot l; thence N 4O*3O' E to a stake".bytes),
  ("b,c.txt", "S 5° W, then N 95°\n  3O' E".bytes),
  ("wide.txt", wide_text),
]

const row_of_a = `a.txt,18,10,bearing,"N 40°30'00"" E",NE,40,30,0,,,21:O>0 22:*>° 24:O>0` + "\n"

fn with_tool(scene: fn(), files: [(Str, [u8])] = usual_files) {
  scenarios.run(main, autostart: false, files: files, scene)
}

fn header(command: Str) -> Text {
  match command {
    "scan" =>
      "file,offset,length,kind,call,quadrant,degrees,minutes,seconds,distance,unit,repairs\n"
    "courses" => "file,tract,offset,bearing,feet,north,east,problem\n"
    else => "file,tract,offset,courses,problems,perimeter,gap,precision,acres\n"
  }
}

// Runs `scan`, `courses` or `tracts` with each scanner, and checks the rows after the header. The
// warnings and the exit code have to be as given, both for that command and for `scan`.
fn expect_rows(
  command: Str,
  input: Str,
  rows: [Str],
  stderr: Str = "",
  files: [(Str, [u8])] = [],
  names: Str = "",
  exit_code: u8 = 0,
) {
  stdout = header(command) + rows.map(row => "{row}\n").join("")
  expected = CommandResult { exit_code, stdout, stderr }
  with_tool(() => {
    for options in ["", " --scanner hand", " --scanner table"] {
      expect run_command("{command}{options} {names}", input: input) == expected
    }

    expect CommandResult { ..run_command("scan {names}", input: input), stdout } == expected
  }, files)
}

// Files, streams and exit codes

test "scan lists each file's calls, and warns of those that it refuses" with scenarios {
  with_tool(() => {
    options = each("", "--scanner hand ", "--scanner table ")
    expect run_command("scan {options}a.txt b,c.txt") == CommandResult {
      stdout: header("scan")
        + row_of_a
        + `"b,c.txt",0,7,bearing,"S 05°00'00"" W",SW,5,0,0,,,`
        + "\n",
      stderr: "b,c.txt: byte 14: bearing out of range: N 95° 3O' E\n",
    }
  })
}

test "scan reads standard input" with scenarios {
  with_tool(() => {
    command = each("scan", "scan -")
    expect run_command(command, input: "") == CommandResult { stdout: header("scan") }
    expect run_command(command, input: "N 1° E").stdout
      == header("scan") + `-,0,7,bearing,"N 01°00'00"" E",NE,1,0,0,,,` + "\n"
  })
}

test "an empty input has no courses or tracts" with scenarios {
  expect_rows(each("courses", "tracts"), "", [], names: each("", "-"))
}

test "a file that can't be read stops the scan" with scenarios {
  with_tool(() => {
    expect run_command("scan a.txt x a.txt") == CommandResult {
      exit_code: 2,
      stdout: header("scan") + row_of_a,
      stderr: "deedscan: \"x\": no such file or folder\n",
    }
  })
}

test "a file that can't be read comes after the last course of the one before" with scenarios {
  files = [("a,b.txt", "thence S 0° W 10 poles\n".bytes)]
  rows = [`"a,b.txt",1,7,"S 00°00'00"" W",165.00,-165.00,0.00,`]
  error = "deedscan: \"missing.txt\": no such file or folder\n"
  expect_rows("courses", "", rows, error, files, "a,b.txt missing.txt a,b.txt", exit_code: 2)
}

test "a UTF-16 file can't be read" with scenarios {
  with_tool(() => {
    stderr = "deedscan: \"wide.txt\": it's UTF-16, and has to be saved as UTF-8\n"
    expect run_command("scan a.txt wide.txt a.txt")
      == CommandResult { exit_code: 2, stdout: header("scan") + row_of_a, stderr }
    expect run_command("bench a.txt wide.txt") == CommandResult { exit_code: 2, stderr }
  })
}

test "standard input can't be read if it's UTF-16" with scenarios {
  with_tool(() => {
    result = run_command(each("scan", "scan -", "bench", "bench -"), input: wide_text)
    expect result.exit_code == 2
    expect result.stderr
      == "deedscan: \"standard input\": it's UTF-16, and has to be saved as UTF-8\n"
  })
}

test "lost output is reported" with scenarios {
  with_tool(() => {
    process = start_command("scan a.txt")
    process.close_output()
    expect process.wait_for_exit(1m) == 3
  })
}

test "bench needs some text, and at least one round" with scenarios {
  with_tool(() => {
    expect run_command("bench", input: "")
      == CommandResult { exit_code: 2, stderr: "deedscan: there's no text to time\n" }
    expect run_command("bench --rounds 0 a.txt").exit_code == 2
  })
}

// Bearings

test "misread degree signs and fractions of a degree are read, up to 90°" with scenarios {
  input = "N 450 30' E; S 45O3O'l5\" W; N 12\"05' W; S 45½ E; N 7 3/4º W; N 90°00'00\" E; "
    + "N 90°00'01\" E; S 5°60' W\n"
  rows = [
    `-,0,11,bearing,"N 45°30'00"" E",NE,45,30,0,,,4:0>°`,
    `-,13,13,bearing,"S 45°30'15"" W",SW,45,30,15,,,17:O>° 19:O>0 21:l>1`,
    `-,28,10,bearing,"N 12°05'00"" W",NW,12,5,0,,,"32:"">°"`,
    `-,40,8,bearing,"S 45°30'00"" E",SE,45,30,0,,,`,
    `-,50,11,bearing,"N 07°45'00"" W",NW,7,45,0,,,57:º>°`,
    `-,63,14,bearing,"N 90°00'00"" E",NE,90,0,0,,,`,
  ]

  warnings = "-: byte 79: bearing out of range: N 90°00'01\" E\n"
    + "-: byte 95: bearing out of range: S 5°60' W\n"
  expect_rows("scan", input, rows, warnings)
}

test "words, roads and parts of a section aren't calls" with scenarios {
  input = "NOW, all rods of LOT NO 5 EAST, sold to John O Miles, in the N 1/2 E 1/2 on "
    + "U. S. 40 East; thence-N 4O 3O W lO rods\n"
  rows = [
    `-,98,9,bearing,"N 40°30'00"" W",NW,40,30,0,,,101:O>0 104:O>0`,
    `-,108,7,distance,10 rods,,,,,10,rods,108:l>1 109:O>0`,
  ]

  expect_rows("scan", input, rows)
}

test "a possessive isn't South, but degrees in letters are read" with scenarios {
  input = "by Smith's 45° W; thence N lO° E 5 rods; thence N lOo30' E 6 rods; 'S 45° W' 7 rods\n"
  expect_rows("scan", input, [
    `-,26,8,bearing,"N 10°00'00"" E",NE,10,0,0,,,28:l>1 29:O>0`,
    `-,35,6,distance,5 rods,,,,,5,rods,`,
    `-,50,10,bearing,"N 10°30'00"" E",NE,10,30,0,,,52:l>1 53:O>0 54:o>°`,
    `-,61,6,distance,6 rods,,,,,6,rods,`,
    `-,70,8,bearing,"S 45°00'00"" W",SW,45,0,0,,,`,
    `-,80,6,distance,7 rods,,,,,7,rods,`,
  ])
}

test "a 5 that's misread as S doesn't turn a bearing south" with scenarios {
  input = "thence N S5°38'15\" W 120 feet; thence North S5 degrees 38 minutes West 80 feet; "
    + "thence South S45°E 60 feet\n"
  rows = [
    `-,22,8,distance,120 feet,,,,,120,feet,`,
    `-,72,7,distance,80 feet,,,,,80,feet,`,
    `-,94,6,bearing,"S 45°00'00"" E",SE,45,0,0,,,`,
    `-,101,7,distance,60 feet,,,,,60,feet,`,
  ]

  warnings = "-: byte 7: unclear bearing: N S5°38'15\" W\n"
    + "-: byte 39: unclear bearing: North S5 degrees 38 minutes West\n"
  expect_rows("scan", input, rows, warnings)
}

test "a figure that's misread as E doesn't turn a bearing east" with scenarios {
  input = "thence N45°E 30' West of the fence; thence N 4e°30' W 120'; thence N 45°3E'15\" W 90 "
    + "feet; thence North 55 degreeE 38 minutes West 2 chains; thence N S5° W 10 feet\n"
  rows = [
    `-,1,7,"N 45°00'00"" E",30.00,21.21,21.21,`,
    `-,1,44,,120.00,,,unclear bearing`,
    `-,1,69,,90.00,,,unclear bearing`,
    `-,1,100,,132.00,,,unclear bearing`,
    `-,1,150,,10.00,,,unclear bearing`,
  ]

  warnings = "-: byte 44: unclear bearing: N 4e°30' W\n"
    + "-: byte 69: unclear bearing: N 45°3E'15\" W\n"
    + "-: byte 100: unclear bearing: North 55 degreeE 38 minutes West\n"
    + "-: byte 150: unclear bearing: N S5° W\n"
  expect_rows("courses", input, rows, warnings)
}

test "the warning for a side that could be a figure runs to the second side" with scenarios {
  bearing = "North 55 degrees E8 minutes West"
  expect_rows("scan", bearing, [], "-: byte 0: unclear bearing: {bearing}\n")
}

test "the first half of \"de grees\" isn't degrees East" with scenarios {
  rows = [
    `-,23,8,distance,120 feet,,,,,120,feet,`,
    `-,33,5,bearing,"N 45°00'00"" E",NE,45,0,0,,,`,
    `-,39,7,distance,10 feet,,,,,10,feet,`,
  ]

  warning = "-: byte 0: unclear bearing: South 45 de\n"
  expect_rows("scan", "South 45 de grees West 120 feet; N45dE 10 feet\n", rows, warning)
}

test "a bearing is refused if its letters are in doubt, and its distance is listed" with scenarios {
  input = "N S½° W 10 feet; N 45degS5' W 20 feet; North 55 degrees E minutes West 30 feet; "
    + "S 45 degreee West 40 feet; N45DEGE 50 feet; N 45° E \"West line\"\n"
  rows = [
    `-,10,7,distance,10 feet,,,,,10,feet,`,
    `-,32,7,distance,20 feet,,,,,20,feet,`,
    `-,73,7,distance,30 feet,,,,,30,feet,`,
    `-,100,7,distance,40 feet,,,,,40,feet,`,
    `-,109,7,bearing,"N 45°00'00"" E",NE,45,0,0,,,`,
    `-,117,7,distance,50 feet,,,,,50,feet,`,
    `-,126,8,bearing,"N 45°00'00"" E",NE,45,0,0,,,`,
  ]

  warnings = "-: byte 0: unclear bearing: N S½° W\n"
    + "-: byte 19: unclear bearing: N 45degS5' W\n"
    + "-: byte 41: unclear bearing: North 55 degrees E minutes West\n"
    + "-: byte 82: unclear bearing: S 45 degreee West\n"
  expect_rows("scan", input, rows, warnings)
}

// Distances

test "a distance fills the columns that a bearing leaves empty" with scenarios {
  with_tool(() => {
    expect run_command("scan", input: "for 1,32O.5 ft.").stdout
      == header("scan") + "-,4,10,distance,1320.5 feet,,,,,1320.5,feet,8:O>0\n"
  })
}

test "abbreviations are listed as what they stand for" with scenarios {
  input = "20 rds., 21 yds., 22 vrs., 23 chs., 24 lks., 25 metres; N 1 degs. 2 mins. 3 secs. W\n"
  expect_rows("scan", input, [
    `-,0,6,distance,20 rods,,,,,20,rods,`,
    `-,9,6,distance,21 yards,,,,,21,yards,`,
    `-,18,6,distance,22 varas,,,,,22,varas,`,
    `-,27,6,distance,23 chains,,,,,23,chains,`,
    `-,36,6,distance,24 links,,,,,24,links,`,
    `-,45,9,distance,25 meters,,,,,25,meters,`,
    `-,56,27,bearing,"N 01°02'03"" W",NW,1,2,3,,,`,
  ])
}

test "a whole number with commas is added to its fraction" with scenarios {
  expect_rows("scan", "N 45° E 1,320 1/2 feet; S 4° W 12,O45 and 3/4 varas\n", [
    `-,0,8,bearing,"N 45°00'00"" E",NE,45,0,0,,,`,
    `-,9,14,distance,1320.5 feet,,,,,1320.5,feet,`,
    `-,25,7,bearing,"S 04°00'00"" W",SW,4,0,0,,,`,
    `-,33,20,distance,12045.75 varas,,,,,12045.75,varas,36:O>0`,
  ])
}

test "a fraction isn't listed without the whole number before its \"and\"" with scenarios {
  input = "N 45° E one hundred (100) and 5/10 feet; S 1° E 12 and a 1/2 rods; S 2° E four-\nteen "
    + "and 1/2 rods; S 3° E twelve (12) and one-half (1/2) rods; S 4° E 12 and 1/2 rods; S 5° E 12 "
    + "chains and 1/2 link; S 6° E one-half (1/2) mile\n"
  rows = [
    `-,0,8,bearing,"N 45°00'00"" E",NE,45,0,0,,,`,
    `-,42,7,bearing,"S 01°00'00"" E",SE,1,0,0,,,`,
    `-,69,7,bearing,"S 02°00'00"" E",SE,2,0,0,,,`,
    `-,102,7,bearing,"S 03°00'00"" E",SE,3,0,0,,,`,
    `-,147,7,bearing,"S 04°00'00"" E",SE,4,0,0,,,`,
    `-,155,15,distance,12.5 rods,,,,,12.5,rods,`,
    `-,172,7,bearing,"S 05°00'00"" E",SE,5,0,0,,,`,
    `-,180,9,distance,12 chains,,,,,12,chains,`,
    `-,194,8,distance,0.5 links,,,,,0.5,links,`,
    `-,204,7,bearing,"S 06°00'00"" E",SE,6,0,0,,,`,
    `-,221,10,distance,0.5 miles,,,,,0.5,miles,`,
  ]

  warnings = "-: byte 31: unclear distance: 5/10 feet\n"
    + "-: byte 59: unclear distance: 1/2 rods\n"
    + "-: byte 92: unclear distance: 1/2 rods\n"
    + "-: byte 135: unclear distance: (1/2) rods\n"
  expect_rows("scan", input, rows, warnings)
}

test "a fraction after \"and\" or \"&\" is read whole or refused" with scenarios {
  input = "N 1° E 12 & 1/2 rods; N 2° E 12 Oand 1/2 rods; N 3° E twelve and 1/2 rods; "
    + "N 4° E 12 and 1/ 2 rods; N 5° E 12 chains; and one-half (1/2) link; N 6° E 12-3/4 poles\n"
  rows = [
    `-,0,7,bearing,"N 01°00'00"" E",NE,1,0,0,,,`,
    `-,8,13,distance,12.5 rods,,,,,12.5,rods,`,
    `-,23,7,bearing,"N 02°00'00"" E",NE,2,0,0,,,`,
    `-,49,7,bearing,"N 03°00'00"" E",NE,3,0,0,,,`,
    `-,78,7,bearing,"N 04°00'00"" E",NE,4,0,0,,,`,
    `-,104,7,bearing,"N 05°00'00"" E",NE,5,0,0,,,`,
    `-,112,9,distance,12 chains,,,,,12,chains,`,
    `-,136,10,distance,0.5 links,,,,,0.5,links,`,
    `-,148,7,bearing,"N 06°00'00"" E",NE,6,0,0,,,`,
    `-,156,12,distance,12.75 poles,,,,,12.75,poles,`,
  ]

  warnings = "-: byte 39: unclear distance: 1/2 rods\n"
    + "-: byte 57: unclear distance: twelve and 1/2 rods\n"
    + "-: byte 86: unclear distance: 12 and 1/ 2 rods\n"
  expect_rows("scan", input, rows, warnings)
}

test "feet in a word aren't listed without the inches after them" with scenarios {
  input = "N 45° E 25 ft. 6 in. to a stake; S 4° W 25 feet 6\" to a wall; S 5° W 25 ft., 6 in.; "
    + "N 6° W 25 feet 6 inches; N 7° E 120 feet, 1/2\" pipe\n"
  rows = [
    `-,0,8,bearing,"N 45°00'00"" E",NE,45,0,0,,,`,
    `-,34,7,bearing,"S 04°00'00"" W",SW,4,0,0,,,`,
    `-,64,7,bearing,"S 05°00'00"" W",SW,5,0,0,,,`,
    `-,87,7,bearing,"N 06°00'00"" W",NW,6,0,0,,,`,
    `-,95,7,distance,25 feet,,,,,25,feet,`,
    `-,103,8,distance,6 inches,,,,,6,inches,`,
    `-,113,7,bearing,"N 07°00'00"" E",NE,7,0,0,,,`,
    `-,121,8,distance,120 feet,,,,,120,feet,`,
  ]

  warnings = "-: byte 9: unclear distance: 25 ft\n"
    + "-: byte 42: unclear distance: 25 feet\n"
    + "-: byte 72: unclear distance: 25 ft\n"
  expect_rows("scan", input, rows, warnings)
}

test "a foot mark counts after punctuation, \"for\" or a refused bearing" with scenarios {
  input = "N 45° E; 120.5' to a pin; S 4° W (8O.25') to a pin; S 5° W for 60' to a pin; "
    + "N 95° W — 30'; N 6° E to a 6' fence\n"
  rows = [
    `-,0,8,bearing,"N 45°00'00"" E",NE,45,0,0,,,`,
    `-,10,6,distance,120.5 feet,,,,,120.5,feet,`,
    `-,27,7,bearing,"S 04°00'00"" W",SW,4,0,0,,,`,
    `-,36,6,distance,80.25 feet,,,,,80.25,feet,37:O>0`,
    `-,54,7,bearing,"S 05°00'00"" W",SW,5,0,0,,,`,
    `-,66,3,distance,60 feet,,,,,60,feet,`,
    `-,93,3,distance,30 feet,,,,,30,feet,`,
    `-,98,7,bearing,"N 06°00'00"" E",NE,6,0,0,,,`,
  ]

  expect_rows("scan", input, rows, "-: byte 80: bearing out of range: N 95° W\n")
}

// Damaged and split numbers

test "a warning quotes the whole of a damaged number" with scenarios {
  with_tool(() => {
    expect run_command("scan", input: "thence 1S0 feet")
      == CommandResult { stdout: header("scan"), stderr: "-: byte 7: unclear distance: 1S0 feet\n" }
  })
}

test "ranges, improper fractions and misplaced commas are refused" with scenarios {
  input = "to a pin 10-20 feet off; to a wall 121/2 rods; to an elm 0,500 feet; "
    + "to a post |20 feet; to a well 2⅓ chains; N 5° E 120'.50; S 5° W 120.5’\n"
  rows = [
    `-,99,11,distance,2.333333 chains,,,,,2.333333,chains,`,
    `-,112,7,bearing,"N 05°00'00"" E",NE,5,0,0,,,`,
    `-,129,7,bearing,"S 05°00'00"" W",SW,5,0,0,,,`,
    `-,137,8,distance,120.5 feet,,,,,120.5,feet,`,
  ]

  warnings = "-: byte 9: unclear distance: 10-20 feet\n"
    + "-: byte 35: unclear distance: 121/2 rods\n"
    + "-: byte 57: unclear distance: 0,500 feet\n"
    + "-: byte 79: unclear distance: |20 feet\n"
    + "-: byte 120: unclear distance: 120'\n"
  expect_rows("scan", input, rows, warnings)
}

test "a split number gets a warning and no row" with scenarios {
  rows = [`-,7,8,bearing,"N 45°00'00"" E",NE,45,0,0,,,`]
  warning = "-: byte 16: unclear distance: 120. 50 feet\n"
  expect_rows("scan", "thence N 45° E 120. 50 feet to a stone\n", rows, warning)
}

test "each split number gets one warning, which quotes all of its pieces" with scenarios {
  input = "S 10° W, a distance of 1,\n32O.5 feet; N 5° E l 20 poles; N 6° E 120 .50 feet; "
    + "N 7° E 30 feet\n"
  rows = [
    `-,0,8,bearing,"S 10°00'00"" W",SW,10,0,0,,,`,
    `-,39,7,bearing,"N 05°00'00"" E",NE,5,0,0,,,`,
    `-,59,7,bearing,"N 06°00'00"" E",NE,6,0,0,,,`,
    `-,81,7,bearing,"N 07°00'00"" E",NE,7,0,0,,,`,
    `-,89,7,distance,30 feet,,,,,30,feet,`,
  ]

  warnings = "-: byte 24: unclear distance: 1, 32O.5 feet\n"
    + "-: byte 47: unclear distance: l 20 poles\n"
    + "-: byte 67: unclear distance: 120 .50 feet\n"
  expect_rows("scan", input, rows, warnings)
}

test "a split number is refused after punctuation, \"for\" or a refused bearing" with scenarios {
  input = "N 45° E; 120. 50 feet to a pin; S 4° W (1 320 feet); S 5° W for\n60. 25 feet; "
    + "N. 7o 14' E. 66. 28 chains; N 6° E with Lot 5; 120 feet\n"
  rows = [
    `-,0,8,bearing,"N 45°00'00"" E",NE,45,0,0,,,`,
    `-,33,7,bearing,"S 04°00'00"" W",SW,4,0,0,,,`,
    `-,55,7,bearing,"S 05°00'00"" W",SW,5,0,0,,,`,
    `-,108,7,bearing,"N 06°00'00"" E",NE,6,0,0,,,`,
    `-,128,8,distance,120 feet,,,,,120,feet,`,
  ]

  warnings = "-: byte 10: unclear distance: 120. 50 feet\n"
    + "-: byte 41: unclear distance: (1 320 feet\n"
    + "-: byte 67: unclear distance: 60. 25 feet\n"
    + "-: byte 80: unclear bearing: N. 7o 14' E\n"
    + "-: byte 93: unclear distance: 66. 28 chains\n"
  expect_rows("scan", input, rows, warnings)
}

test "damaged pieces, pieces with a colon and split links are refused" with scenarios {
  input = "N 45° E 1S0. 50 feet to a pin; S 4° W 120: 50 feet; S 5° W 12 chains 5 0 links; "
    + "N 6° E 12 chains 50 1/2 links\n"
  rows = [
    `-,0,8,bearing,"N 45°00'00"" E",NE,45,0,0,,,`,
    `-,32,7,bearing,"S 04°00'00"" W",SW,4,0,0,,,`,
    `-,54,7,bearing,"S 05°00'00"" W",SW,5,0,0,,,`,
    `-,62,9,distance,12 chains,,,,,12,chains,`,
    `-,83,7,bearing,"N 06°00'00"" E",NE,6,0,0,,,`,
    `-,91,9,distance,12 chains,,,,,12,chains,`,
    `-,101,12,distance,50.5 links,,,,,50.5,links,`,
  ]

  warnings = "-: byte 9: unclear distance: 1S0. 50 feet\n"
    + "-: byte 40: unclear distance: 120: 50 feet\n"
    + "-: byte 72: unclear distance: 5 0 links\n"
  expect_rows("scan", input, rows, warnings)
}

test "an amount that may have lost its point or its whole number is refused" with scenarios {
  input = "N 45° E . 5 chains; S 4° W. 5 chains; S 5° W .5 chains; N 6° E . 120.50 feet; "
    + "N 7° E lOand 1/2 rods along said land 1/2 mile\n"
  rows = [
    `-,0,8,bearing,"N 45°00'00"" E",NE,45,0,0,,,`,
    `-,21,7,bearing,"S 04°00'00"" W",SW,4,0,0,,,`,
    `-,30,8,distance,5 chains,,,,,5,chains,`,
    `-,40,7,bearing,"S 05°00'00"" W",SW,5,0,0,,,`,
    `-,48,9,distance,0.5 chains,,,,,0.5,chains,`,
    `-,59,7,bearing,"N 06°00'00"" E",NE,6,0,0,,,`,
    `-,69,11,distance,120.50 feet,,,,,120.50,feet,`,
    `-,82,7,bearing,"N 07°00'00"" E",NE,7,0,0,,,`,
    `-,121,8,distance,0.5 miles,,,,,0.5,miles,`,
  ]

  warnings =
    "-: byte 9: unclear distance: . 5 chains\n" + "-: byte 90: unclear distance: lOand 1/2 rods\n"
  expect_rows("scan", input, rows, warnings)
}

test "fractions, lot numbers and other hyphens aren't splits or breaks" with scenarios {
  input = "N 45° E 12 1/2 rods; S 5° W with Lot 5, 120 feet-\n"
    + "thence N-45-30-\n15-W 12 chains 50 links\n"
  expect_rows("scan", input, [
    `-,0,8,bearing,"N 45°00'00"" E",NE,45,0,0,,,`,
    `-,9,11,distance,12.5 rods,,,,,12.5,rods,`,
    `-,22,7,bearing,"S 05°00'00"" W",SW,5,0,0,,,`,
    `-,42,8,distance,120 feet,,,,,120,feet,`,
    `-,59,13,bearing,"N 45°30'15"" W",NW,45,30,15,,,`,
    `-,73,9,distance,12 chains,,,,,12,chains,`,
    `-,83,8,distance,50 links,,,,,50,links,`,
  ])
}

// Broken words and no-break spaces

test "a broken word doesn't turn a bearing east" with scenarios {
  expect_rows("scan", "thence South 45 de-\ngrees 30 minutes West 120 feet\n", [
    `-,7,34,bearing,"S 45°30'00"" W",SW,45,30,0,,,`,
    `-,42,8,distance,120 feet,,,,,120,feet,`,
  ])
}

test "a call covers its broken words, and a break isn't a repair" with scenarios {
  input = "North 4O degrees l5 min-\r\n  utes 30 sec-\r\nonds West 12 perch-\r\nes to a stone\r\n"
  expect_rows("scan", input, [
    `-,0,51,bearing,"N 40°15'30"" W",NW,40,15,30,,,7:O>0 17:l>1`,
    `-,52,13,distance,12 perches,,,,,12,perches,`,
  ])
}

test "a foot mark counts after a broken \"distance of\"" with scenarios {
  input = "SOUTH 12 DE-\nGREES WEST, a dis-\ntance of 120.5' to a pin; N 3° E 20 va-\nras\n"
  expect_rows("scan", input, [
    `-,0,23,bearing,"S 12°00'00"" W",SW,12,0,0,,,`,
    `-,41,6,distance,120.5 feet,,,,,120.5,feet,`,
    `-,58,7,bearing,"N 03°00'00"" E",NE,3,0,0,,,`,
    `-,66,10,distance,20 varas,,,,,20,varas,`,
  ])
}

test "a call with no-break spaces is found, and covers both bytes of each" with scenarios {
  input = "thence N_45°_3O'_E_12_1/2_rods; S 4° W, a distance_of_120'; S 5° W_1_320 feet\n"
  rows = [
    `-,7,15,bearing,"N 45°30'00"" E",NE,45,30,0,,,17:O>0`,
    `-,24,13,distance,12.5 rods,,,,,12.5,rods,`,
    `-,39,7,bearing,"S 04°00'00"" W",SW,4,0,0,,,`,
    `-,64,4,distance,120 feet,,,,,120,feet,`,
    `-,70,7,bearing,"S 05°00'00"" W",SW,5,0,0,,,`,
  ]

  warning = "-: byte 79: unclear distance: 1 320 feet\n"
  expect_rows("scan", input.replace("_", "\u{a0}"), rows, warning)
}

// Directions with no angle

const rectangle_with_no_angles =
  "BEGINNING at an iron pin; thence North 33O feet to a stone; thence due East along "
    + "the road 660 feet to a post;\nthence South, a distance of 330 feet to a pin; thence "
    + "West 660' to the place of beginning.\n"

test "a rectangle with no angles has four bearings" with scenarios {
  expect_rows("scan", rectangle_with_no_angles, [
    `-,33,5,bearing,"N 00°00'00"" E",NE,0,0,0,,,`,
    `-,39,8,distance,330 feet,,,,,330,feet,41:O>0`,
    `-,67,8,bearing,"N 90°00'00"" E",NE,90,0,0,,,`,
    `-,91,8,distance,660 feet,,,,,660,feet,`,
    `-,118,5,bearing,"S 00°00'00"" E",SE,0,0,0,,,`,
    `-,139,8,distance,330 feet,,,,,330,feet,`,
    `-,165,4,bearing,"N 90°00'00"" W",NW,90,0,0,,,`,
    `-,170,4,distance,660 feet,,,,,660,feet,`,
  ])
}

test "a rectangle with no angles closes" with scenarios {
  expect_rows("tracts", rectangle_with_no_angles, [`-,1,33,4,0,1980.00,0.00,,5.000`])
}

test "a direction may be in any case, and have words or a distance after it" with scenarios {
  input = "THENCE, SOUTH 12 chains 50 links; thence due\nwest, with the fence; thence east for "
    + "20 rods; Due North to a stone;\nthence due south parallel to the road; thence\nWest "
    + "(100) feet.\n"
  expect_rows("scan", input, [
    `-,8,5,bearing,"S 00°00'00"" E",SE,0,0,0,,,`,
    `-,14,9,distance,12 chains,,,,,12,chains,`,
    `-,24,8,distance,50 links,,,,,50,links,`,
    `-,41,8,bearing,"N 90°00'00"" W",NW,90,0,0,,,`,
    `-,74,4,bearing,"N 90°00'00"" E",NE,90,0,0,,,`,
    `-,83,7,distance,20 rods,,,,,20,rods,`,
    `-,92,9,bearing,"N 00°00'00"" E",NE,0,0,0,,,`,
    `-,121,9,bearing,"S 00°00'00"" E",SE,0,0,0,,,`,
    `-,160,4,bearing,"N 90°00'00"" W",NW,90,0,0,,,`,
    `-,165,10,distance,100 feet,,,,,100,feet,`,
  ])
}

test "a direction anywhere else is no bearing" with scenarios {
  input = "a pin 20 feet due North of the oak; thence northerly 330 feet; thence N. 40 rods; "
    + "thence North along the road 5 rods;\nthence north-east 6 rods; the West 33 feet; a "
    + "due north and south line; taxes due North Carolina; residue East 7 feet;\nwhence "
    + "South 8 links; thence; West 9 feet; thence due East together 10 feet; thence "
    + "North.\n"
  expect_rows("scan", input, [
    `-,6,7,distance,20 feet,,,,,20,feet,`,
    `-,53,8,distance,330 feet,,,,,330,feet,`,
    `-,73,7,distance,40 rods,,,,,40,rods,`,
    `-,110,6,distance,5 rods,,,,,5,rods,`,
    `-,136,6,distance,6 rods,,,,,6,rods,`,
    `-,153,7,distance,33 feet,,,,,33,feet,`,
    `-,229,6,distance,7 feet,,,,,7,feet,`,
    `-,250,7,distance,8 links,,,,,8,links,`,
    `-,272,6,distance,9 feet,,,,,9,feet,`,
    `-,305,7,distance,10 feet,,,,,10,feet,`,
  ])
}

test "a damaged distance after a direction gets its warning" with scenarios {
  rows = [`-,7,4,bearing,"N 90°00'00"" E",NE,90,0,0,,,`]
  expect_rows("scan", "thence East 1S0 feet", rows, "-: byte 12: unclear distance: 1S0 feet\n")
}

test "a damaged angle isn't a direction, and an amount after é isn't whole" with scenarios {
  input = "thence North 45c30'15\" East 100.5 feet; thence South 45'|0'15\" East 80 feet; "
    + "thence North 660'; thence N 45° E é20.50 feet\n"
  rows = [
    `-,28,10,distance,100.5 feet,,,,,100.5,feet,`,
    `-,68,7,distance,80 feet,,,,,80,feet,`,
    `-,84,5,bearing,"N 00°00'00"" E",NE,0,0,0,,,`,
    `-,90,4,distance,660 feet,,,,,660,feet,`,
    `-,103,8,bearing,"N 45°00'00"" E",NE,45,0,0,,,`,
  ]

  expect_rows("scan", input, rows, "-: byte 112: unclear distance: é20.50 feet\n")
}

test "a direction's course may have a problem, and a damaged angle isn't dropped" with scenarios {
  input = "thence North 45° East 100 feet; thence South 4S° East 100 feet; thence South forty "
    + "degrees West 100 feet;\nthence North 95° West 100 feet; thence due West to a stone; "
    + "thence East 1S0 feet.\n"
  rows = [
    `-,1,7,"N 45°00'00"" E",100.00,70.71,70.71,`,
    `-,1,33,,,,,no bearing`,
    `-,1,66,,,,,no bearing`,
    `-,1,115,,100.00,,,unclear bearing`,
    `-,1,148,"N 90°00'00"" W",,,,no distance`,
    `-,1,176,"N 90°00'00"" E",,,,unclear distance`,
  ]

  warnings = "-: byte 115: bearing out of range: North 95° West\n"
    + "-: byte 181: unclear distance: 1S0 feet\n"
  expect_rows("courses", input, rows, warnings)
}

test "a direction may be a tie" with scenarios {
  input = "Beginning at a point due South 40 feet from the corner; thence due North 4 rods to a"
    + " stake, from which an oak\nbears due West 15 links; thence West 3 rods to a pin 10 "
    + "feet due East of the wall; thence S 36°52' E 5 rods to the beginning.\n"
  expect_rows("courses", input, [
    `-,1,63,"N 00°00'00"" E",66.00,66.00,0.00,`,
    `-,1,142,"N 90°00'00"" W",49.50,66.00,-49.50,`,
    `-,1,200,"S 36°52'00"" E",82.50,0.00,0.00,`,
  ])
}

// Courses and tracts

const rectangle =
  "BEGINNING at a point N 10° W 55 feet from the corner of Lot 3; thence N 3O*00' E "
    + "along a 50 foot road 3OO.00 feet to a 1/2 inch pin;\nthence S 60° E, a distance of 4OO feet "
    + "to a stake, from which an oak bears N 20° E 15 links; thence S 30° W parallel to\nsaid road "
    + "300 feet to a pin 10 feet from the fence; thence N 60° W 400' to the place of beginning.\n"

test "courses leaves out ties, and the sizes of roads and pins" with scenarios {
  expect_rows("courses", rectangle, [
    `-,1,71,"N 30°00'00"" E",300.00,259.81,150.00,`,
    `-,1,141,"S 60°00'00"" E",400.00,59.81,496.41,`,
    `-,1,236,"S 30°00'00"" W",300.00,-200.00,346.41,`,
    `-,1,316,"N 60°00'00"" W",400.00,0.00,0.00,`,
  ])
}

test "a tract with a 3 misread as 8 doesn't close" with scenarios {
  expect_rows("tracts", rectangle + rectangle.replace("300 feet", "800 feet"), [
    "-,1,71,4,0,1400.00,0.00,,2.755",
    "-,2,428,4,0,1900.00,500.00,3,7.346",
  ])
}

test "courses converts each unit, and adds up the parts of a length" with scenarios {
  input = "Beginning at a stone and running N 0° E 12 chs. 5O lks.; N 90° E 5 chains, 2 rods and "
    + "10 links; S 0° E 25 feet 6 inches;\nS 90° W 36 varas; N 0° W 30.48 meters; N 90° E 1/4 mile; "
    + "S 0° W 11 yds.; S 90° W 2 perches; N 0° E 1 foot, 24 inch oak.\n"
  expect_rows("courses", input, [
    `-,1,33,"N 00°00'00"" E",825.00,825.00,0.00,`,
    `-,1,58,"N 90°00'00"" E",369.60,825.00,369.60,`,
    `-,1,98,"S 00°00'00"" E",25.50,799.50,369.60,`,
    `-,1,124,"S 90°00'00"" W",100.00,799.50,269.60,`,
    `-,1,143,"N 00°00'00"" W",100.00,899.50,269.60,`,
    `-,1,165,"N 90°00'00"" E",1320.00,899.50,1589.60,`,
    `-,1,184,"S 00°00'00"" W",33.00,866.50,1589.60,`,
    `-,1,201,"S 90°00'00"" W",33.00,866.50,1556.60,`,
    `-,1,221,"N 00°00'00"" E",1.00,867.50,1556.60,`,
  ])
}

test "courses names each problem, and gives no position from the first one on" with scenarios {
  input =
    "Beginning at a post; thence N 45° E 100 feet to a stone; thence with the creek 40 poles; "
      + "thence N 95° W 20 poles;\nthence S 10° E to a pin, a distance of 12 chains 5 0 links; thence "
      + "S 20° W 12O.5 fcet to a pin 10 feet from the road;\nthence S 30° W 10 chains (660 feet); "
      + "thence S 40° W 200 miles; thence N 5° W 80 feet; thence to the beginning.\n"
  rows = [
    `-,1,28,"N 45°00'00"" E",100.00,70.71,70.71,`,
    `-,1,58,,,,,no bearing`,
    `-,1,97,,330.00,,,unclear bearing`,
    `-,1,123,"S 10°00'00"" E",,,,unclear distance`,
    `-,1,184,"S 20°00'00"" W",,,,no distance`,
    `-,1,243,"S 30°00'00"" W",,,,several distances`,
    `-,1,281,"S 40°00'00"" W",,,,unclear distance`,
    `-,1,308,"N 05°00'00"" W",80.00,,,`,
    `-,1,325,,,,,no bearing`,
  ]

  warnings =
    "-: byte 97: bearing out of range: N 95° W\n" + "-: byte 166: unclear distance: 5 0 links\n"
  expect_rows("courses", input, rows, warnings)
}

test "a tie doesn't stand in for a missing bearing" with scenarios {
  input = "Beginning at a stone; thence along a curve to the left, whose chord bears N 30° E 200 "
    + "feet; thence northerly 100 feet to a stake from which an oak bears N 20° E 15 links; thence "
    + "N 4S° E 70 feet to a post N 10° W 5 feet from an elm; thence along a line parallel to the "
    + "road, which bears S 5° E 50 feet\n"
  expect_rows("courses", input, [
    `-,1,74,"N 30°00'00"" E",200.00,173.21,100.00,`,
    `-,1,93,,,,,no bearing`,
    `-,1,173,,,,,no bearing`,
    `-,1,290,"S 05°00'00"" E",50.00,,,`,
  ])
}

test "the words of the rules match whole, in any case, and may be broken" with scenarios {
  input = "THENCE N 45° E 10 RODS FROM SAID STONE TO A PIN THAT IS S 5° E 4 FEET FROM AN OAK; TH-\n"
    + "ENCE S 45° E AT RIGHT ANGLES TO THE\nROAD 10 RODS TO THE BEGIN-\nNING. Also, thenceforth, "
    + "S 60° W into the wood 50 feet to a stone, whence an elm bears\nN 1° E 3 feet.\n"
  expect_rows("courses", input, [
    `-,1,7,"N 45°00'00"" E",165.00,116.67,116.67,`,
    `-,1,94,"S 45°00'00"" E",165.00,0.00,233.35,`,
    `-,2,178,"S 60°00'00"" W",50.00,-25.00,-43.30,`,
  ])
}

test "the names of roads and neighbors add no course to a tract" with scenarios {
  input = "Beginning on North Old West Road; thence North 660 feet to N. Ole Hanson's corner; "
    + "thence due East along Smith's Old West line 660 feet; thence South 660 feet to Jones’s 2d "
    + "West line; thence West 660 feet to the beginning\n"
  expect_rows("tracts", input, ["-,1,41,4,0,2640.00,0.00,,10.000"])
}

test "the tracts that have courses are numbered from 1 in each file" with scenarios {
  first = "Commencing at the section corner; thence S 89°30' E 660 feet to the point of beginning; "
    + "thence N 0° E 20 chains;\nthence S 90° E 20 chains; thence S 45° W 28.25 chains to the point "
    + "of beginning.\n"
  files = [
    ("a.txt", first.bytes),
    ("none.txt", "Beginning with Lot 5, which is 120 feet wide.\n".bytes),
    (
      "b.txt",
      "thence N 4S° E 100 feet; thence S 45° E 1S0 feet; thence S 90° W 141.42 feet\n".bytes,
    ),
  ]

  rows = [
    "a.txt,1,41,1,0,660.00,660.00,1,0.000",
    "a.txt,2,96,3,0,4504.50,2.26,1993,20.000",
    "b.txt,1,0,3,2,,,,",
  ]

  warning = "b.txt: byte 42: unclear distance: 1S0 feet\n"
  expect_rows("tracts", "", rows, warning, files, "a.txt none.txt b.txt")
}

test "a course may be a million feet long, and no more" with scenarios {
  square = "thence North 660 feet to the river's low water mark; thence due East paral-\nlel with"
    + " the road 660 feet; thence South 10 chains; thence West 40 rods\n"
  far = "Beginning at a pin; thence North 1,000,000 feet. Commencing at a pin; thence North "
    + "1,000,000.01 feet\n"
  files = [("a,b.txt", square.bytes), ("far.txt", far.bytes)]
  rows = [
    `"a,b.txt",1,7,4,0,2640.00,0.00,,10.000`,
    `far.txt,1,27,1,0,1000000.00,1000000.00,1,0.000`,
    `far.txt,2,77,1,1,,,,`,
  ]

  expect_rows("tracts", "", rows, files: files, names: "a,b.txt far.txt")
}

test "nothing carries over from one file to the next" with scenarios {
  files = [
    ("a", "thence N 0° E 1 chain. An oak bears".bytes),
    ("b", "N 0° E 5 links; thence".bytes),
  ]
  first = `a,1,7,"N 00°00'00"" E",66.00,66.00,0.00,`
  second = [`b,1,0,"N 00°00'00"" E",3.30,3.30,0.00,`, "b,1,17,,,,,no bearing"]
  rows = [first, second[0], second[1], second[0], second[1]]
  expect_rows("courses", "", rows, files: files, names: "a b b")
}
