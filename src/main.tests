// These tests run the real main on a simulated machine.
import server/scenarios { CommandResult, run_command, start_command }

fn with_tool(scene: fn()) {
  files = [
    ("a.txt", "Old lot l; thence N 4O*3O' E to a stake".bytes),
    ("b,c.txt", "S 5° W, then N 95°\n  3O' E".bytes),
  ]

  scenarios.run(main, autostart: false, files: files, scene)
}

const row_of_a = `a.txt,18,10,bearing,"N 40°30'00"" E",NE,40,30,0,,,21:O>0 22:*>° 24:O>0` + "\n"

test "scan lists each file's calls, and warns of those that it refuses" with scenarios {
  with_tool(() => {
    options = each("", "--scanner hand ", "--scanner table ")
    expect run_command("scan {options}a.txt b,c.txt") == CommandResult {
      stdout: report.header
        + row_of_a
        + `"b,c.txt",0,7,bearing,"S 05°00'00"" W",SW,5,0,0,,,`
        + "\n",
      stderr: "b,c.txt: byte 14: bearing out of range: N 95° 3O' E\n",
    }
  })
}

test "scan reads standard input" with scenarios {
  with_tool(() => {
    command = each("scan", "scan -")
    expect run_command(command, input: "") == CommandResult { stdout: report.header }
    expect run_command(command, input: "N 1° E").stdout
      == report.header + `-,0,7,bearing,"N 01°00'00"" E",NE,1,0,0,,,` + "\n"
  })
}

test "a file that can't be read stops the scan" with scenarios {
  with_tool(() => {
    expect run_command("scan a.txt x a.txt") == CommandResult {
      exit_code: 2,
      stdout: report.header + row_of_a,
      stderr: "deedscan: \"x\": no such file or folder\n",
    }
  })
}

test "lost output is reported" with scenarios {
  with_tool(() => {
    process = start_command("scan a.txt")
    process.close_output()
    expect process.wait_for_exit(1m) == 3
  })
}

test "a distance fills the columns that a bearing leaves empty" with scenarios {
  with_tool(() => {
    expect run_command("scan", input: "for 1,32O.5 ft.").stdout
      == report.header + "-,4,10,distance,1320.5 feet,,,,,1320.5,feet,8:O>0\n"
  })
}

test "bench needs some text, and at least one round" with scenarios {
  with_tool(() => {
    expect run_command("bench", input: "")
      == CommandResult { exit_code: 2, stderr: "deedscan: there's no text to time\n" }
    expect run_command("bench --rounds 0 a.txt").exit_code == 2
  })
}

test "a warning quotes the whole of a damaged number" with scenarios {
  with_tool(() => {
    expect run_command("scan", input: "thence 1S0 feet")
      == CommandResult { stdout: report.header, stderr: "-: byte 7: unclear distance: 1S0 feet\n" }
  })
}
