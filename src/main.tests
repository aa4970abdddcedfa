// These tests run the real main on a simulated machine.
import server/scenarios {
  CommandResult, becomes_true, check_all_or_nothing, check_concurrent, read_file_bytes, run_command,
  start_command, wait, write_file,
}
import sim
import ./fixtures { byte_in_page, counts, row }

fn with_tool(scene: fn()) { scenarios.run(main, autostart: false, scene) }

const small = "--rooms 6 --earlier 30 --requests 6"

// With these options, a replay saves its earlier answers and is then killed.
const killed_at_once = "--requests 0 --kills 0 --leave-killed"

const replay_heading =
  "request  what                                 replayed    wait ms  backlog    log bytes\n"

fn fingerprint(result: CommandResult) -> Text {
  expect result.exit_code == 0 and result.stderr == ""
  (_, some(rest)) = result.stdout.cut_text("Fingerprint: ") else panic("there's no fingerprint")
  rest
}

// Leaves all four pages behind, with few enough answers to write out.
fn replay_four_rooms() {
  expect run_command("replay db --rooms 4 --earlier 25 --seed 7 {killed_at_once}")
    == CommandResult { stdout: "Saved 25 earlier answers from 4 rooms.\n{replay_heading}" }
}

// ---- Creating a store ----

test "create makes a store of blank rooms" with scenarios {
  with_tool(() => {
    expect run_command("create one 1") == CommandResult { stdout: "Created a store of 1 room.\n" }
    expect run_command("create many 1000").stdout == "Created a store of 1,000 rooms.\n"
    expect run_command("create db 3").stdout == "Created a store of 3 rooms.\n"
    expect run_command("status db").stdout == "0 of 3 pages behind, and 0 bytes of log kept\n"
    expect fingerprint(run_command("recover db")) == "6ef9dd7f\n"
  })
}

test "create refuses a bad count, and a folder that's in use" with scenarios {
  with_tool(() => {
    for bad in ["", "0", "-1", "4294967297", "x"] {
      expect run_command("create db {bad}") is CommandResult { exit_code: 2, stdout: "", .. }
    }

    expect run_command("create db 3").exit_code == 0
    expect run_command("create db 3")
      == CommandResult { exit_code: 1, stderr: "pagestore: a new store needs an empty folder\n" }
  })
}

// ---- The replay ----

fn is_time(word: Str) -> Bool { word.cut('.').1?.size == 3 and word.to_float() is not none }

// The output with single spaces, and with T for each time, since those depend on the disk.
fn without_times(output: Str) -> Text {
  var lines = List<Text>()
  for line in output.lines() {
    lines.push(line.words().map(word => if is_time(word) { "T" } else { word }).join(" "))
  }

  lines.join("\n")
}

// The time that each restart took, and each request's wait, in the order that they're printed.
fn times(output: Str) -> List<F64> {
  (rows, _) = output.cut_text("The median")
  rows.words().filter(word => is_time(word)).filter_map(word => word.to_float())
}

test "a replay shows each request, and the backlog that's left" with scenarios {
  with_tool(() => {
    expect without_times(run_command("replay db {small} --gap 1m --idle-turns 1").stdout) == """
      Saved 30 earlier answers from 6 rooms.
      request what replayed wait ms backlog log bytes
      -- Kill 1. Open again after T ms, with 5 pages behind.
      1 room 0 seat 21 question 98: A 23 T 4 930
      2 room 0 review 0 T 3 930
      3 room 0 seat 19 question 9: D 0 T 2 960
      -- Kill 2. Open again after T ms, with 5 pages behind.
      4 room 0 review 25 T 4 960
      5 room 5 seat 4 question 42: C 1 T 2 990
      6 room 0 seat 32 question 67: C 0 T 1 1,020
      The median wait was T ms, and the longest T ms.
      Idle turns repaired the last 0 pages.
      Every room holds just the answers that were acknowledged.
      Fingerprint: 72c495ff
      """
  })
}

test "a wait includes the restart, and the requests that are ahead in the queue" with scenarios {
  with_tool(() => {
    queued = times(run_command("replay a {small} --kills 1 --gap 0s").stdout)
    expect queued.size == 7 and queued[0] > 0.0
    for i in 1..7 { expect queued[i] >= queued[i - 1] }

    spaced = times(run_command("replay b {small} --kills 1 --gap 1m").stdout)
    expect spaced[1] >= spaced[0] and spaced[2] < spaced[0]
  })
}

test "a wait includes the request's own work, and with --full all of the recovery" with scenarios {
  with_tool(() => {
    plan = "{small} --kills 1 --gap 1m --idle-turns 0"
    lazy = times(run_command("replay a {plan}").stdout)
    full = times(run_command("replay b {plan} --full").stdout)
    expect lazy.all(time => time > 0.0)
    expect full[0] > lazy[0] and full[1] > lazy[1]
  })
}

type Few = Int where 0 <= it <= 9

test "the final contents don't depend on the kills, or on how they're recovered from" (
  seed: u8,
  requests: Few,
  kills: Few,
  idle_turns: Few,
) with scenarios {
  with_tool(() => {
    plan = "--rooms 9 --earlier 30 --seed {seed} --requests {requests}"
    unharmed = fingerprint(run_command("replay a {plan} --kills 0"))
    expect fingerprint(run_command("replay b {plan} --kills {kills} --full")) == unharmed
    expect fingerprint(run_command("replay c {plan} --kills {kills} --idle-turns {idle_turns}"))
      == unharmed
  })
}

test "a replay refuses bad numbers, and a folder that's in use" with scenarios {
  with_tool(() => {
    for bad in ["--rooms 0", "--rooms 4294967297", "--kills=-1", "--gap=-1s", "--requests x"] {
      expect run_command("replay db {bad}").exit_code == 2
    }

    expect run_command("replay db {small}").exit_code == 0
    expect run_command("replay db {small}")
      == CommandResult { exit_code: 1, stderr: "pagestore: a new store needs an empty folder\n" }
  })
}

// ---- Looking at a killed store, and recovering it ----

fn with_killed_store(scene: fn()) {
  with_tool(() => {
    expect run_command("replay db {small} --idle-turns 0 --leave-killed").exit_code == 0
    scene()
  })
}

test "a killed store is repaired a page at a time, or all at once" with scenarios {
  with_killed_store(() => {
    expect run_command("status db").stdout == "5 of 6 pages behind, and 1,020 bytes of log kept\n"
    rows = run_command("show db 5").stdout
    expect rows.lines().size == 34 and rows.lines()[4]["seat 04 ".size + 42] == 'C'
    expect run_command("status db").stdout.starts_with("4 of 6 pages behind")

    expect run_command("recover db")
      == CommandResult { stdout: "Repaired 4 pages.\nFingerprint: 72c495ff\n" }
    expect run_command("status db").stdout == "0 of 6 pages behind, and 0 bytes of log kept\n"
    expect run_command("show db 5").stdout == rows
  })
}

test "show prints a line for each seat, with the answers that the page lacked" with scenarios {
  with_tool(() => {
    replay_four_rooms()
    var rows = List.filled(34, ".".repeat(120))
    for (seat, question, letter) in [(11, 19, "A"), (31, 105, "B"), (32, 39, "D")] {
      rows[seat] = "{".".repeat(question)}{letter}".pad_end(120, '.')
    }

    lines = List.filled_by(34, seat => "seat {seat.zero_pad(2)} {rows[seat]}\n")
    expect run_command("show db 2") == CommandResult { stdout: lines.join("") }
    expect run_command("show db 4")
      == CommandResult { exit_code: 1, stderr: "pagestore: there's no page 4\n" }
  })
}

test "an unknown room or store is an error" with scenarios {
  with_killed_store(() => {
    expect run_command("show db 6")
      == CommandResult { exit_code: 1, stderr: "pagestore: there's no page 6\n" }
    expect run_command("status nowhere").exit_code == 1
  })
}

test "whatever fails during a recovery, the answers stay the same" with scenarios {
  with_killed_store(() => check_all_or_nothing("recover db", reads: ["show db 0", "show db 5"]))
}

test "two commands at once take turns, or one is refused" with scenarios {
  first = each("recover db", "show db 0")
  second = each("recover db", "show db 5")
  with_killed_store(() => {
    check_concurrent(first, second, reads: ["show db 0", "status db"], busy: ["another process"])
  })
}

// ---- Serving ----

fn served(input: Str) -> Text {
  result = run_command("serve db", input)
  expect result.exit_code == 0 and result.stderr == ""
  result.stdout
}

test "a district saves its own answers, and goes on after requests that are refused"
    with scenarios {
  with_tool(() => {
    expect run_command("create db 3").exit_code == 0
    morning = "status\nget 0 0\nsave 0 0 0 ABCD\nget 0 0\nsave 0 0 1 .Z\r\n\n  get  0  00 \n"
      + "save 2 33 118 CD 1 07 5 AAAA 1 7 6 B.\nget 2 33\nget 1 7\n"
    expect served(morning)
      == "ok 0 of 3 pages behind, and 0 bytes of log kept\n"
        + "{row("")}\nok\n{row("ABCD")}\nok\n{row("A.ZD")}\nok\n{row("", "CD")}\n{row(".....AB.A")}\n"

    afternoon = "save 1 7 0 D 3 0 0 A\nsave 1 7 119 AB\nget 0 34\nget 99999999999999999999999 0\n"
      + "save 9 0 0 A 1 7 0 a\nsave 1 7 0 D 1 7\nsave\nget -1 0\nGET 1 7\nstatus now\n"
      + "save 1 7 119 C\nget 1 7\nsave 1 7 0 DD"
    expect served(afternoon)
      == "error out of range\n".repeat(4)
        + "error bad request\n".repeat(6)
        + "ok\n{row(".....AB.A", "C")}\nerror bad request\n"

    expect run_command("recover db").stdout == "Repaired 0 pages.\nFingerprint: 9885af3f\n"
  })
}

test "a tab or a lone CR isn't a space, and a later group can clear an earlier one" with scenarios {
  with_tool(() => {
    replay_four_rooms()
    expect fingerprint(run_command("recover db")) == "4c0a1cdb\n"
    input = "get\t2 0\nsave 2 0 0 A\rB\n   \r\nsave 2 0 119 Q 2 1 0 R 2 0 119 .\n"
      + "get 2 0\nget 2 1\n   "
    expect served(input) == "error bad request\n".repeat(2) + "ok\n{row("")}\n{row("R")}\n"
  })
}

test "a killed store is served at once, with the changes that its pages lack" with scenarios {
  with_tool(() => {
    _ = run_command("replay db --rooms 3 --earlier 5000 {killed_at_once}")
    expect served("get 1 4\nsave 2 0 0 ZZ..ZZ 0 33 117 X.Y\nget 2 0\nget 0 33\n")
      == """
        ok C......D...................D.AD.......A........B....D..C.....D....D..A......A..DA............D.BB.D........C.B..DCC.....
        ok
        ok ZZ..ZZ.AAAA.A.....A...C.....B..BAA.C.D..C.........D.............B..B.....D....B.....D.........A..D......D...D...........
        ok CDA.DBC..A..D.D.A...A.AD.ADCDDBD.AAC.DA.BB..A..B...B..DCABBCBDA.DCAB..A.AAA..AA.D...B..BAAD.BCD..AACBCAD..C...D..A.CDX.Y
        """
        + "\n"

    expect run_command("recover db").stdout == "Repaired 0 pages.\nFingerprint: c21655a6\n"
  })
}

test "a dashboard sees how far each seat has got" with scenarios {
  with_tool(() => {
    expect run_command("create db 3").exit_code == 0
    blank = counts([])
    room_0 = counts([(0, 3), (33, 1)])
    room_2 = counts([(5, 120)])
    morning = "progress 0\nsave 0 0 0 ABCD 0 33 119 Z\nprogress 0\n"
      + "save 0 0 1 C.D 2 5 0 {"AB".repeat(60)}\nprogress 0\nprogress 1\nprogress 2\n"
    expect served(morning)
      == "{blank}\nok\n{counts([(0, 4), (33, 1)])}\nok\n{room_0}\n{blank}\n{room_2}\n"

    status = "ok 0 of 3 pages behind, and 0 bytes of log kept\n"
    expect served("status\n  progress   02 \r\nprogress 0\nstatus\n")
      == "{status}{room_2}\n{room_0}\n{status}"

    bad = "error bad request\n"
    afternoon = "progress\nprogress 0 0\nprogress 9 9\nprogress -1\nPROGRESS 0\nprogress 3\n"
      + "progress 99999999999999999999999\nsave 1 0 0 A 3 0 0 A\nprogress 1\nprogress 1"
    expect served(afternoon) == bad.repeat(5) + "error out of range\n".repeat(3) + "{blank}\n{bad}"
    expect run_command("recover db").stdout == "Repaired 0 pages.\nFingerprint: 6a78cf52\n"
  })
}

test "a progress counts the same before a recovery as after it" with scenarios {
  sim.set_max_delay(0ms)  // A late read would look like a pause, and idle turns would repair both.
  with_tool(() => {
    _ = run_command("replay db --rooms 2 --earlier 3000 {killed_at_once}")
    others = "18 24 22 25 25 18 26 15 15 16 20 17 16 20 18 18 23 20 15 20 18 24 20 19 22 13 22 14 "
      + "18 15 22 17 20"
    expect served("progress 1\n") == "ok 25 {others}\n"

    expect run_command("recover db").stdout == "Repaired 2 pages.\nFingerprint: 69f6b3ab\n"
    expect served("progress 1\nget 1 0\nsave 1 0 0 {".".repeat(120)}\nprogress 1\n")
      == """
        ok 25 {others}
        ok ...B...AAAA.A.........C........BAA..DD.AC.........D.............B..B.....D....B.....A............D.D....D.C.D...........
        ok
        ok 0 {others}
        """
        + "\n"
  })
}

test "serve needs a store, and keeps it to itself" with scenarios {
  with_tool(() => {
    expect run_command("serve db", "status\n") is CommandResult { exit_code: 1, stdout: "", .. }
    _ = run_command("create db 1")
    server = start_command("serve db")
    wait(1s)
    expect run_command("serve db")
      == CommandResult { exit_code: 1, stderr: "pagestore: the store is open in another process\n" }

    server.close_input()
    expect server.wait_for_exit(1s) == 0
  })
}

test "no reply waits for more input, even if half of the next line has come" with scenarios {
  with_tool(() => {
    _ = run_command("create db 1")
    server = start_command("serve db")
    server.type_text("save 0 0 0 AB\nget 0 0\nsave 0 0")
    expect becomes_true(1s, () => server.stdout() == "ok\n{row("AB")}\n")

    server.type_text(" 1 C\r")
    wait(1s)
    server.type_text("\nget 0 0\nget")
    expect becomes_true(1s, () => server.stdout() == "ok\n{row("AB")}\nok\n{row("AC")}\n")
  })
}

test "serve ends at once if a reply can't be written" with scenarios {
  with_tool(() => {
    _ = run_command("create db 1")
    server = start_command("serve db")
    server.close_output()
    server.type_text("status\n")
    expect server.wait_for_exit(1s) == 1 and server.stderr().starts_with("pagestore: ")
  })
}

// ---- Damaged and stray files ----

fn with_page_0_damaged(scene: fn()) {
  with_tool(() => {
    // Room 0 is saved by the recovery after the kill, and then changes again.
    _ = run_command("replay db {small} --kills 1 --full --leave-killed")
    var pages = read_file_bytes("db/pages") else panic("there's no page file")
    pages[byte_in_page(0)] ^= 1
    write_file("db/pages", pages)
    scene()
  })
}

test "recovery names a damaged page, and repairs the others" with scenarios {
  with_page_0_damaged(() => {
    expect run_command("recover db") == CommandResult {
      exit_code: 1,
      stdout: "Repaired 1 page.\n",
      stderr: "pagestore: page 0 is damaged\n"
        + "pagestore: the recovery is incomplete, with a backlog of 1\n",
    }

    expect run_command("status db").stdout.starts_with("1 of 6 pages behind")
    expect run_command("show db 0").exit_code == 1 and run_command("show db 5").exit_code == 0
  })
}

test "a damaged page is reported by its turn, and only its own room is unavailable" with scenarios {
  with_page_0_damaged(() => {
    server = start_command("serve db")
    wait(1s)
    server.type_text("get 0 0\nsave 1 9 0 Y\nsave 1 9 0 Z 0 0 0 Z\nsave 0 0 0 Z 6 0 0 Z\nget 1 9\n")
    server.close_input()
    expect server.wait_for_exit(1s) == 0 and server.stderr() == "pagestore: page 0 is damaged\n"
    expect server.stdout()
      == "error room 0 unavailable\nok\nerror room 0 unavailable\nerror out of range\n{row("Y")}\n"
    expect run_command("status db").stdout.starts_with("1 of 6 pages behind")
  })
}

test "a damaged checkpoint is refused" with scenarios {
  with_tool(() => {
    replay_four_rooms()
    write_file("db/checkpoint", "not what was saved\n")
    expect run_command("status db")
      == CommandResult { exit_code: 1, stderr: "pagestore: the checkpoint is damaged\n" }
  })
}

test "a file whose name only resembles a log file's is ignored" with scenarios {
  with_tool(() => {
    replay_four_rooms()
    expect run_command("show db 2").exit_code == 0
    write_file("db/log-5", "not a log file\n")
    write_file("db/log-00000000000000000.bak", "nor this\n")
    expect run_command("status db")
      == CommandResult { stdout: "3 of 4 pages behind, and 750 bytes of log kept\n" }
    expect run_command("recover db")
      == CommandResult { stdout: "Repaired 3 pages.\nFingerprint: 4c0a1cdb\n" }
  })
}

fn expect_stray_log_refused(lines: [Str]) {
  name = "log-00000000000000030"
  write_file("db/{name}", "thirty bytes of another's log\n")
  for line in lines {
    result = run_command(line, "get 1 0\n")
    expect result.exit_code == 1 and result.stdout == "" and result.stderr.contains(name)
  }
}

test "a stray log file is refused by name, in a store that has released its log" with scenarios {
  with_tool(() => {
    expect run_command("create db 3").exit_code == 0
    expect served("save 0 0 0 A 0 1 0 A 0 2 0 A\nsave 1 0 0 NEW\n") == "ok\nok\n"
    expect_stray_log_refused(["recover db", "serve db"])
  })
}

test "a stray log file is refused by name, in the middle of a killed store's log" with scenarios {
  with_tool(() => {
    expect run_command("replay db --rooms 3 --earlier 3 {killed_at_once}").exit_code == 0
    expect_stray_log_refused(["show db 1"])
  })
}

// ---- Paths ----

test "a store is created, served and recovered in a folder that ends in /." with scenarios {
  with_tool(() => {
    expect run_command("create db/. 3") == CommandResult { stdout: "Created a store of 3 rooms.\n" }
    input = "save 0 0 0 A 0 1 0 A 0 2 0 A\nsave 1 0 0 NEW\nget 1 0\nprogress 0\n"
    expect run_command("serve db/.", input)
      == CommandResult { stdout: "ok\nok\n{row("NEW")}\n{counts([(0, 1), (1, 1), (2, 1)])}\n" }
    expect run_command("status db/./.")
      == CommandResult { stdout: "0 of 3 pages behind, and 0 bytes of log kept\n" }
    expect run_command("recover db/.")
      == CommandResult { stdout: "Repaired 0 pages.\nFingerprint: dac0b23d\n" }
    expect fingerprint(run_command("recover db")) == "dac0b23d\n"
  })
}

test "a store is replayed in a folder that ends in /." with scenarios {
  with_tool(() => {
    expect run_command("replay db/. --rooms 3 --earlier 3 {killed_at_once}")
      == CommandResult { stdout: "Saved 3 earlier answers from 3 rooms.\n{replay_heading}" }
    expect run_command("status db").stdout.ends_with(" 90 bytes of log kept\n")
  })
}
