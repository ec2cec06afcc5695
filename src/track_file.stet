// Reads a boat's track from a CSV file that has the columns time, x and y.
import csv
import ./fields { BadInput }
import ./track { Fix, Track }

pub fn parse(text: Str) -> Track {
  fixes = read_fixes(text) catch csv.ParseError(e) {
    fail BadInput { line: e.line, message: "{e.kind.message()}" }
  }

  if fixes.is_empty() {
    fail BadInput { line: none, message: "the track has no points" }
  }

  Track { fixes }
}

fn read_fixes(text: Str) -> List<Fix> {
  var rows = csv.named_reader(text, ',')
  rows.rename_columns(name => name.trim().lower_ascii())
  (time_column, x_column, y_column) = (column(rows, "time"), column(rows, "x"), column(rows, "y"))

  var fixes = List<Fix>()
  while rows.next() {
    time = fields.read_time(rows.row[time_column].trim(), rows.line)
    point = fields.read_point(rows.row[x_column].trim(), rows.row[y_column].trim(), rows.line)
    if fixes.last() is some(previous) and time < previous.time {
      fail BadInput {
        line: rows.line,
        message: "the time goes backward (after midnight, write 24:00:00 and on)",
      }
    }

    fixes.push(Fix { time, point })
  }

  fixes
}

fn column(rows: csv.Reader, name: Str) -> Size {
  rows.names.find_where(heading => heading == name)
    else fail BadInput { line: rows.line, message: "the header needs the columns time, x and y" }
}
