// rounded COURSE TRACK... [--pictures FOLDER]
//
// Checks each boat's track against the course, prints her result, and draws her race.
import cli
import io
import printf
import system
import ./course { Course }
import ./course_file
import ./fields { BadInput }
import ./picture
import ./report
import ./track_file
import ./verdict

// Checks that each boat passed the marks in order and on the required sides.
data Options {
  course: cli.File,     // the buoys and the course
  tracks: Tracks,       // a CSV file for each boat, named after her
  pictures: cli.File?,  // where to save a picture of each boat's race (default: pictures)
}

type Tracks = List<cli.File> where it.size > 0, "name at least one track"

Options is cli.Cli {
  course as "COURSE", tracks as "TRACK", pictures as "--pictures FOLDER"
}

const all_sailed: u8 = 0
const not_all_sailed: u8 = 1
const trouble: u8 = 2

// A file couldn't be used.
type FileError { message: Text }

fn load<T: Owned>(file: cli.File, parse: fn(Str) -> T fails BadInput) -> T {
  text = io.read_text(file.path()) catch e { fail FileError { message: "{e.unquoted()}" } }
  parse(text) catch e {
    place = if e.line is some(line) { "{file.text()}:{line}" } else { "{file.text()}" }
    fail FileError { message: "{place}: {e.message}" }
  }
}

// A boat is named after her file, without its folder or extension.
fn boat_name(file: Str) -> Str {
  (whole, after_slash) = file.cut_last('/')
  name = after_slash else whole
  (stem, _extension) = name.cut_last('.')
  if stem.is_empty() { name } else { stem }
}

// Returns the exit code that this boat calls for. Her picture mustn't replace a file in `kept`.
fn check_boat(course: Course, file: cli.File, pictures: Path, kept: [cli.File]) -> u8 {
  boat = boat_name(file.text())
  sailed = load(file, track_file.parse)
  judgment = verdict.judge(course, sailed)
  findings = report.describe(course, sailed, judgment)
  for line in findings.lines(boat, sailed) { Console.print(printf.replace_control_chars(line)) }

  path: Path = "{pictures}/{boat}.svg"
  {
    io.make_folders(pictures, durable: false)
    for input in kept {
      if io.is_same_file(path, input.path()) {
        fail FileError { message: "{input.text()}: the picture of {boat} would replace it" }
      }
    }

    io.save(path, picture.draw(boat, course, sailed, judgment, findings), durable: false)
  } catch io.Error(e) {
    fail FileError { message: "{e.unquoted()}" }
  }

  Console.print(printf.replace_control_chars("  picture    {path.display()}"))

  if judgment.verdict is :sailed { all_sailed } else { not_all_sailed }
}

fn complain(error: FileError) -> u8 {
  io.report(trouble, "rounded: {system.unquoted_line(error.message)}")
}

fn main() -> u8 {
  // No other boat's result hides a file that couldn't be used, or a boat that wasn't cleared.
  claim if load failed or check_boat failed { result == 2 }
  claim if any verdict.judge returned judgment { judgment.verdict is not :sailed } { result != 0 }

  options = cli.read<Options>("rounded") catch e { return cli.report(e) }
  var boats = Set<Text>()
  for file in options.tracks {
    boat = boat_name(file.text())
    if boats.has(boat) {
      return complain(FileError { message: "two tracks are named {boat}" })
    }

    boats.add(boat)
  }

  pictures: Path = if options.pictures is some(folder) { folder.path() } else { "pictures" }
  course = load(options.course, course_file.parse) catch e { return complain(e) }

  inputs = [options.course] + options.tracks
  named_as_pictures = inputs.filter(file => file.text().lower_ascii().ends_with(".svg"))

  // One boat's bad file doesn't hold up the others' results.
  var exit_code = all_sailed
  for file in options.tracks {
    code = check_boat(course, file, pictures, named_as_pictures) catch e { complain(e) }
    exit_code = max(exit_code, code)
  }

  exit_code
}
