// Reads a CSV file that the supervisor keeps in a spreadsheet, and says where her mistakes are.
import csv
import unicode

pub data Mistake { message: Text }

// `number` is the one that a spreadsheet shows beside the row.
pub type Row { file: Text, number: Size, cells: Map<Text, Text> }

// Returns the rows that aren't blank. Each of `columns` has to be there, so that a misspelled
// heading can't go unnoticed. An `optional` one is blank if it's left out, and any other is
// ignored.
pub fn rows(file: Str, text: Str, columns: [Str], optional: [Str] = []) -> List<Row> {
  read_rows(file, text, columns, optional) catch csv.ParseError(e) {
    fail Mistake { message: "{file}: {e}" }
  }
}

fn read_rows(file: Str, text: Str, columns: [Str], optional: [Str]) -> List<Row> {
  separator = csv.guess_separator(text)
  wanted = columns + optional
  check_line_breaks(file, text, separator, wanted, shortest_row: columns.size)

  // A `named_reader` would refuse any repeated heading, even of columns that are ignored.
  var reader = csv.reader(text, separator)
  names: List<Text> = if reader.next() { reader.row.map(cell => column_name(cell)) } else { [] }
  if wanted.any(column => names.count(name => name == column) > 1) {
    fail csv.ParseError { line: reader.line, kind: :duplicate_column }
  }

  if columns.first_where(column => not names.has(column)) is some(missing) {
    fail Mistake { message: "{file}: the first row needs a column headed \"{missing}\"" }
  }

  var found = List<Row>()
  while reader.next() {
    if reader.row.size != names.size {
      fail csv.ParseError { line: reader.line, kind: :wrong_cell_count }
    }

    if reader.row.all(cell => cell.is_blank()) { continue }
    var row = Row { file, number: reader.row_number, cells: Map() }
    for column in wanted {
      row.cells[column] = if names.find(column) is some(at) {
        unicode.trim(reader.row[at])
      } else {
        ""
      }
    }

    found.push(row)
  }

  found
}

fn column_name(heading: Str) -> Text { heading.trim().lower_ascii() }

// Two stray quote marks make the rows between them part of one cell. So a cell may only run over
// several lines if its column is read, and it has too few separators to hold a row.
fn check_line_breaks(
  file: Str,
  text: Str,
  separator: csv.Separator,
  columns: [Str],
  shortest_row: Size,
) {
  // This reader takes rows of any length, since stray marks may have changed that too.
  var reader = csv.reader(text, separator), names = List<Text>()
  while reader.next() {
    for at, cell in reader.row {
      if not cell.has('\n') and not cell.has('\r') { continue }
      is_read = names.get(at) is some(name) and columns.has(name)
      if not is_read or cell.split(separator).count() >= shortest_row {
        problem = "a cell runs over several lines. Look for a stray quote mark (\")"
        fail mistake_at(file, reader.row_number, problem)
      }
    }

    if names.is_empty() { names = reader.row.map(heading => column_name(heading)) }
  }
}

fn mistake_at(file: Str, row_number: Size, problem: Str) -> Mistake {
  Mistake { message: "{file}, row {row_number}: {problem}" }
}

pub fn Row.cell(self, column: Str) -> Str {
  @cells.get(column) else panic("`rows` was asked for every column that's read")
}

pub fn Row.mistake(self, problem: Str) -> Mistake { mistake_at(@file, @number, problem) }

// The mistake of a cell that doesn't hold what its column should.
pub fn Row.unexpected(self, column: Str, wanted: Str) -> Mistake {
  @mistake("\"{column}\" should be {wanted}, not \"{@cell(column)}\"")
}

test "headings may be in any order or case, and blank rows are skipped" {
  found = rows("a.csv", "\u{feff} B ;Notes;a\r\n;;\r\n 2 ;x;1\r\n", ["a", "b"])
  expect found.size == 1 and found[0].cell("a") == "1" and found[0].cell("b") == "2"
}

test "a mistake names the row that a spreadsheet shows" {
  found = rows("a.csv", "a,b\n\n\"1\n1\",2\n3,4\n", ["a", "b"])
  expect found[1].mistake("wrong").message == "a.csv, row 4: wrong"
}

test "a line break is reported at the row where its cell begins, even if the row is blank" {
  _ = rows("a.csv", "\na,b,notes\n\n\"1\n1\",2,\n,,\"\n\"\n", ["a", "b"]) catch e {
    expect e.message.starts_with("a.csv, row 5: a cell runs over several lines")
    return
  }

  panic("it wasn't refused")
}

expect rows("a.csv", each("", "b\n1\n", "a,A\n1,2\n"), ["a"]) fails Mistake { .. }
expect rows("a.csv", each("a,b\n1,2,3\n", "a,b\n\"1,2\n"), ["a"]) fails Mistake { .. }

test "ignored columns change nothing whatever their headings, and one that's read can't repeat" {
  choices = ["notes", " Notes", "", "A ", "b", "B"]
  var headings: List<Text> = [each(choices), each(choices), each(choices)]
  headings.insert(each(0..4), "a")
  names = headings.map(heading => heading.trim().lower_ascii())
  text = "\n{headings.join(",")}\n{names.map(name => "in {name}").join(",")}"
  if names.count(name => name == "a") > 1 or names.count(name => name == "b") > 1 {
    expect rows("a.csv", text, ["a"], optional: ["b"]) fails Mistake {
      message: "a.csv: two columns have the same name, on line 2",
    }
  } else {
    expect rows("a.csv", text, ["a"], optional: ["b"]) is [row]
      and row.cell("a") == "in a"
      and row.cell("b") == if names.has("b") { "in b" } else { "" }
  }
}

expect rows("a.csv", "a,b,notes\n\n" + each("1,2", "1,2,3,", ",", "\"1\n1\",2"), [
  "a", "b",
]) fails Mistake {
  message: "a.csv: a row has a different number of cells than the header, on line 3",
}
