// These tests run the real main on a simulated machine.
import server/scenarios { CommandResult, read_file, run_command, write_file }
import ./helpers { csv_of, one_club_lap, report_of, to_windward }

const course_text = """
  buoy Pin -50 0
  buoy Committee 50 0
  buoy Top 0 500
  gun 10:00:00
  start Pin Committee
  round Top port
  finish Pin Committee
  """

const good = "time,x,y\n09:59:50,10,-20\n10:04:20,10,520\n10:04:30,-10,520\n10:09:00,-10,-20\n"
const short = "time,x,y\n09:59:50,10,-20\n10:04:00,10,480\n10:04:10,-10,480\n10:08:20,-10,-20\n"
const through = "time,x,y\n09:59:50,0,-20\n10:04:20,0,520\n10:04:30,-10,520\n10:09:00,-10,-20\n"

fn with_race(scene: fn()) {
  files: [(Str, [u8]); 5] = [
    ("race.txt", course_text),
    ("tracks/Tern.csv", good),
    ("Skua.csv", short),
    ("Auk.csv", through),
    ("bad.csv", "time,x,y\n10:00:00,1.5,2\n"),
  ]
  scenarios.run(main, autostart: false, files: files, scene)
}

const tern = "Tern: sailed the course\n  start      10:00:00\n  finish     10:08:50\n"
  + "  picture    pictures/Tern.svg\n"

test "the exit code is 0 only if every boat sailed the course" with scenarios {
  with_race(() => {
    expect run_command("race.txt tracks/Tern.csv") == CommandResult { stdout: tern }
    expect run_command("race.txt Skua.csv tracks/Tern.csv") == CommandResult {
      exit_code: 1,
      stdout: """
        Skua: wrong course: missed Top (mark 1)
          start      10:00:00
          finish     10:08:10
          where      10:04:05 at (0, 480)
          picture    pictures/Skua.svg
        {tern}
        """,
    }

    expect run_command("race.txt Auk.csv") == CommandResult {
      exit_code: 1,
      stdout: """
        Auk: needs review: the track passes exactly through Top
          start      10:00:00
          finish     10:08:50
          where      10:04:10 at (0, 500)
          picture    pictures/Auk.svg

        """,
    }
  })
}

test "a boat that's too close to call gives 1, and a bad margin checks nobody" with scenarios {
  with_race(() => {
    expect run_boat("margin 20\n{course_text}", "Skua", short) == CommandResult {
      exit_code: 1,
      stdout: """
        Skua: needs review: too close to call at Top (mark 1)
          start      10:00:00
          finish     10:08:10
          where      10:04:05 at (0, 480)
          close      Top (mark 1) at 10:04:05, 20 m off
          picture    pictures/Skua.svg

        """,
    }

    expect run_boat("margin 0\n{course_text}", "Skua", short) == CommandResult {
      exit_code: 2,
      stderr: "rounded: course.txt:1: a `margin` is a whole number of meters from 1 to 100, not `0`\n",
    }
  })
}

test "a boat that's late gives 1, and a bad limit checks nobody" with scenarios {
  with_race(() => {
    expect run_boat("{course_text}\nlimit 10:08:50", "Tern", good) == CommandResult { stdout: tern }
    expect run_boat("{course_text}\nlimit 10:08:49", "Tern", good) == CommandResult {
      exit_code: 1,
      stdout: """
        Tern: did not finish: missed the finish line
          start      10:00:00
          finish     none
          limit      10:08:49 at (-10, 2)
          where      10:08:49 at (-10, 2)
          picture    pictures/Tern.svg

        """,
    }

    expect run_boat("limit 10:00:00\n{course_text}", "Tern", good) == CommandResult {
      exit_code: 2,
      stderr: "rounded: course.txt:1: the `limit` has to be later than the gun\n",
    }
  })
}

test "a bad track is reported, and the other boats are still checked" with scenarios {
  with_race(() => {
    expect run_command("race.txt bad.csv lost.csv tracks/Tern.csv") == CommandResult {
      exit_code: 2,
      stdout: tern,
      stderr: """
        rounded: bad.csv:2: `1.5` isn't a whole number of meters from -100,000,000 to 100,000,000
        rounded: lost.csv: no such file or folder

        """,
    }
  })
}

// What may come of a track, and the exit code that it calls for.
table Entry | track: Str                   | exit_code: Int {
  cleared   | good                         | 0
  wrong     | short                        | 1
  reviewed  | through                      | 1
  malformed | "time,x,y\n10:00:00,1.5,2\n" | 2
  missing   | ""                           | 2
  not_drawn | good                         | 2
}

test "the exit code is the worst that any track calls for, in whatever order" with scenarios {
  with_race(() => {
    entries = [each(Entry.all), each(Entry.all), each(Entry.all)]
    var command = "race.txt"
    for index, entry in entries {
      if entry != :missing { write_file("{index}.csv", entry.track) }
      if entry == :not_drawn { write_file("pictures/{index}.svg/in_the_way", "") }
      command.add(" {index}.csv")
    }

    result = run_command(command)
    expect Int(result.exit_code) == entries.map(entry => entry.exit_code).max()
    expect result.stdout.count("  picture  ") == entries.count(entry => entry.exit_code < 2)
    expect result.stderr.count("rounded: ") == entries.count(entry => entry.exit_code == 2)
  })
}

test "each boat gets a picture, with a close-up if she went wrong" with scenarios {
  with_race(() => {
    expect run_command("race.txt Skua.csv tracks/Tern.csv --pictures out/race").exit_code == 1
    skua = read_file("out/race/Skua.svg") else panic("Skua has no picture")
    expect skua.contains(">Skua: wrong course: missed Top (mark 1)<")
    expect skua.contains(">10:04:05 at (0, 480)<")
    expect skua.count("<svg") == 3
    expect read_file("out/race/Tern.svg")?.count("<svg") == 2
  })
}

test "a track that's refused leaves her earlier picture in place" with scenarios {
  with_race(() => {
    write_file("pictures/bad.svg", "earlier")
    expect run_command("race.txt bad.csv").exit_code == 2
    expect read_file("pictures/bad.svg") == "earlier"
  })
}

test "a picture that can't be saved doesn't lose the verdict" with scenarios {
  with_race(() => {
    result = run_command("race.txt tracks/Tern.csv --pictures Skua.csv")
    expect result.exit_code == 2
    expect result.stdout
      == "Tern: sailed the course\n  start      10:00:00\n  finish     10:08:50\n"
    expect result.stderr.starts_with("rounded: Skua.csv: ")
  })
}

test "a picture never replaces a track or the course" with scenarios {
  with_race(() => {
    (text, files) = each((short, "race.txt Skua.svg"), (course_text, "Skua.svg Skua.csv"))
    write_file("Skua.svg", text)
    result = run_command("{files} --pictures .")
    expect read_file("Skua.svg") == text
    expect result.exit_code == 2
    expect result.stdout.starts_with("Skua: wrong course: missed Top (mark 1)\n")
    expect result.stderr == "rounded: Skua.svg: the picture of Skua would replace it\n"
  })
}

test "a bad course or command line checks nobody" with scenarios {
  with_race(() => {
    expect run_command("Skua.csv Skua.csv") == CommandResult {
      exit_code: 2,
      stderr: "rounded: Skua.csv:1: expected buoy, gun, margin, limit, start, round, pass or finish\n",
    }

    expect run_command("race.txt Tern.csv tracks/Tern.csv")
      == CommandResult { exit_code: 2, stderr: "rounded: two tracks are named Tern\n" }
    expect run_command("race.txt").exit_code == 2
    expect run_command("--help").stdout.contains("usage")
  })
}

// A coastal course, whose legs are at a slant to the line. Its first mark is on line 7 of the file.
fn coastal(rock: Str, marks: Str) -> Text {
  "buoy Pin -80 0\nbuoy Committee 80 0\nbuoy Rock {rock}\nbuoy Head 2000 600\ngun 10:00:00\n"
    + "start Pin Committee\n{marks}\nfinish Pin Committee\n"
}

const to_head = "time,x,y\n09:59:50,0,-5\n10:00:50,0,25\n10:01:50,1980,620\n10:02:50,2020,620\n"
  + "10:03:50,2020,580\n"

const scoter = to_head + "10:04:50,600,-150\n10:05:50,0,-20\n10:06:50,0,20\n"
const teal = to_head + "10:04:50,0,20\n10:05:50,0,-20\n"

const smew = "time,x,y\n09:59:50,0,-5\n10:00:50,0,5\n10:01:50,600,-150\n10:02:50,2020,580\n"
  + "10:03:50,2020,620\n10:04:50,1980,620\n10:05:50,0,20\n10:06:50,0,-20\n"

fn run_boat(course: Str, boat: Str, track: Str) -> CommandResult {
  write_file("course.txt", course)
  write_file("{boat}.csv", track)
  run_command("course.txt {boat}.csv")
}

const write_round = "write `round` for a mark that a boat has to go out of her way for"

test "Scoter: a mark to pass beyond the finish line checks nobody" with scenarios {
  with_race(() => {
    course = coastal(each("600 -100", "600 0"), "round Head starboard\npass Rock starboard")
    expect run_boat(course, "Scoter", scoter) == CommandResult {
      exit_code: 2,
      stderr: "rounded: course.txt:8: this mark is beyond the finish line; {write_round}\n",
    }
  })
}

test "Smew: a mark to pass behind the start line checks nobody" with scenarios {
  with_race(() => {
    course = coastal(each("600 -100", "600 0"), "pass Rock port\nround Head port")
    expect run_boat(course, "Smew", smew) == CommandResult {
      exit_code: 2,
      stderr: "rounded: course.txt:7: this mark is behind the start line; {write_round}\n",
    }
  })
}

test "a mark behind a line can be rounded, or passed on the side that the leg leaves it"
    with scenarios {
  with_race(() => {
    rounded = coastal("600 -100", "round Head starboard\nround Rock starboard")
    expect run_boat(rounded, "Scoter", scoter) == CommandResult {
      stdout: "Scoter: sailed the course\n  start      10:00:00\n  finish     10:06:20\n"
        + "  picture    pictures/Scoter.svg\n",
    }

    passed = coastal("600 -100", "pass Rock starboard\nround Head starboard\npass Rock port")
    expect run_boat(passed, "Teal", teal) == CommandResult {
      stdout: "Teal: sailed the course\n  start      10:00:00\n  finish     10:05:20\n"
        + "  picture    pictures/Teal.svg\n",
    }
  })
}

const pintail = "time,x,y\n09:59:50,0,-5\n10:00:50,0,25\n10:01:50,20,860\n"
  + "10:02:50,-20,860\n10:03:50,-570,400\n10:04:50,-20,-200\n10:05:50,0,-220\n"
  + "10:06:50,20,-200\n10:07:50,20,-20\n10:08:50,20,20\n"

const wigeon = "time,x,y\n09:59:50,0,-5\n10:00:50,0,25\n10:01:50,20,900\n"
  + "10:02:50,0,920\n10:03:50,-20,900\n10:04:50,-570,420\n10:05:50,-570,380\n"
  + "10:06:50,-530,380\n10:07:50,-530,420\n10:08:50,-570,420\n10:09:50,-570,380\n"
  + "10:10:50,-20,-200\n10:11:50,0,-220\n10:12:50,20,-200\n10:13:50,20,-20\n"
  + "10:14:50,20,20\n"

test "Pintail and Wigeon: a wrong boat gives 1, and doesn't hide a bad track" with scenarios {
  with_race(() => {
    expect run_boat(one_club_lap, "Wigeon", wigeon) == CommandResult {
      exit_code: 1,
      stdout: """
        Wigeon: wrong course: an extra circle around Wing (mark 2)
          start      10:00:00
          finish     10:14:20
          where      10:09:17 at (-570, 401)
          picture    pictures/Wigeon.svg

        """,
    }

    write_file("Pintail.csv", pintail)
    result = run_command("course.txt bad.csv Pintail.csv")
    expect result.exit_code == 2
    expect result.stderr.starts_with("rounded: bad.csv:2: ")
    expect result.stdout == """
      Pintail: wrong course: missed Windward (mark 1)
        start      10:00:00
        finish     10:08:20
        where      10:02:20 at (0, 860)
        picture    pictures/Pintail.svg

      """
  })
}

test "Storm Petrel: a name may have a space, and a race with no gun may go past midnight"
    with scenarios {
  with_race(() => {
    write_file("course.txt", to_windward.replace("gun 10:00:00\n", "").replace("port", "starboard"))
    write_file(
      "night/Storm Petrel.csv",
      """
        y,speed,time,x
        -20,4,23:59:50,-20
        20,4,24:00:10,-20
        930,5,24:06:00,-30
        930,4,24:06:30,30
        30,5,24:12:00,20
        -10,2,24:12:40,20
        """,
    )
    expect run_command(`course.txt "night/Storm Petrel.csv" --pictures out/night`)
      == CommandResult {
        stdout: """
          Storm Petrel: sailed the course
            start      24:00:00
            finish     24:12:30
            picture    out/night/Storm Petrel.svg

          """,
      }
  })
}

test "Skua and Curlew: a track whose time goes backward is refused, and the next is judged"
    with scenarios {
  with_race(() => {
    write_file("course.txt", to_windward)
    write_file("Skua.csv", csv_of("10:00:20,20,-20 10:00:00,20,20"))
    write_file("Curlew.csv", csv_of("""
      10:00:00,20,-20 10:00:20,20,20 10:06:00,30,930 10:06:30,-30,930 10:12:00,-150,-20
      10:13:00,-20,-20 10:13:20,-20,20
      """))
    result = run_command("course.txt Skua.csv Curlew.csv")
    expect result.exit_code == 2 and result.stderr.starts_with("rounded: Skua.csv:3: ")
    expect result.stdout == """
      Curlew: wrong course: crossed the finish line the wrong way
        start      10:00:10
        finish     none
        where      10:13:10 at (-20, 0)
        picture    pictures/Curlew.svg

      """
  })
}

test "two tracks with the same name check nobody, even from different folders" with scenarios {
  with_race(() => {
    write_file("course.txt", to_windward)
    for folder in ["first", "second"] {
      write_file("{folder}/Tern.csv", csv_of("10:00:00,20,-20 10:00:20,20,20"))
    }

    expect run_command("course.txt first/Tern.csv second/Tern.csv")
      == CommandResult { exit_code: 2, stderr: "rounded: two tracks are named Tern\n" }
  })
}

expect ["a/b.c/Tern.csv", "St. Kilda.csv", "Tern", ".csv"].map(file => "{boat_name(file)}")
  == ["Tern", "St. Kilda", "Tern", ".csv"]

// Changes one byte of a file, or cuts it short there.
fn damaged(text: Str, offset: u16, new_byte: u8?) -> Text {
  var bytes = copy text.bytes
  index = Int(offset) % bytes.size
  if new_byte is some(byte) { bytes[index] = byte } else { bytes.truncate(index) }
  bytes.utf8_lossy()
}

test "a damaged file is judged or refused" (is_course: Bool, offset: u16, new_byte: u8?) {
  course = course_file.parse(
    if is_course { damaged(course_text, offset, new_byte) } else { course_text }
  ) catch _ {
    return
  }

  sailed = track_file.parse(
    if is_course { good } else { damaged(good, offset, new_byte) }
  ) catch _ {
    return
  }

  _ = report_of(course, sailed)
}
