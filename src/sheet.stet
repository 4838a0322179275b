// Reads a CSV file that the supervisor keeps in a spreadsheet, and says where her mistakes are.
import csv
import unicode

pub data Mistake { message: Text }

// `number` is the one that a spreadsheet shows beside the row.
pub type Row { file: Text, number: Size, cells: Map<Text, Text> }

// Returns the rows that aren't blank. Each of `columns` has to be there, so that a misspelled
// heading can't go unnoticed. An `optional` one is blank if it's left out, and any other is
// ignored.
pub fn rows(file: Str, text: Str, columns: [Str], optional: [Str] = []) -> List<Row> {
  sheet = read(file, text, Columns { required: columns, all: columns + optional })
  sheet.check_headings()
  if sheet.first_uneven_line is some(line) { fail not_a_table(file, :wrong_cell_count, line) }
  sheet.rows
}

// The columns that are read.
data Columns { required: [Str], all: List<Str> }

// A file's first row, in lower case, and the rows below it.
type Sheet {
  file: Str,
  columns: Columns,
  headings: List<Text> = [],
  headings_line: Size = 1,
  rows: List<Row> = [],

  // Where a row first has more or fewer cells than there are headings.
  first_uneven_line: Size? = none,
}

// Leaves the headings and the rows' lengths to be judged afterwards, since a stray quote mark
// anywhere in the file is reported first. A `named_reader` would refuse them at once, and would
// refuse a repeated heading even on columns that are ignored.
fn read(file: Str, text: Str, take columns: Columns) -> Sheet {
  separator = csv.guess_separator(text)
  var reader = csv.reader(text, separator), sheet = Sheet { file, columns }
  while reader.next() catch e { fail not_a_table(file, e.kind, e.line) } {
    sheet.check_line_breaks(reader.row, reader.row_number, separator)
    if sheet.headings.is_empty() {
      sheet.headings = reader.row.map(heading => heading.trim().lower_ascii())
      sheet.headings_line = reader.line
    } else if reader.row.size == sheet.headings.size {
      sheet.add_row(reader.row, reader.row_number)
    } else if sheet.first_uneven_line is none {
      sheet.first_uneven_line = reader.line
    }
  }

  sheet
}

// Two stray quote marks make the rows between them part of one cell. So a cell may only run over
// several lines if its column is read, and it has too few separators to hold a row.
fn Sheet.check_line_breaks(self, cells: [Text], row_number: Size, separator: csv.Separator) {
  for at, cell in cells {
    if not cell.has('\n') and not cell.has('\r') { continue }
    is_read = @headings.get(at) is some(name) and @columns.all.has(name)
    if not is_read or cell.split(separator).count() >= @columns.required.size {
      problem = "a cell runs over several lines. Look for a stray quote mark (\")"
      fail mistake_at(@file, row_number, problem)
    }
  }
}

fn Sheet.add_row(edit self, cells: [Text], number: Size) {
  if cells.all(cell => cell.is_blank()) { return }
  var row = Row { file: @file, number, cells: Map() }
  for column in @columns.all {
    row.cells[column] = if @headings.find(column) is some(at) {
      unicode.trim(cells[at])
    } else {
      ""
    }
  }

  @rows.push(row)
}

fn Sheet.check_headings(self) {
  if @columns.all.any(column => @headings.count(name => name == column) > 1) {
    fail not_a_table(@file, :duplicate_column, @headings_line)
  }

  if @columns.required.first_where(column => not @headings.has(column)) is some(missing) {
    fail Mistake { message: "{@file}: the first row needs a column headed \"{missing}\"" }
  }
}

// A mistake in the form of the file is told in the csv library's words, whether the library or
// this module found it, so that they all read alike.
fn not_a_table(file: Str, kind: csv.ErrorKind, line: Size) -> Mistake {
  Mistake { message: "{file}: {csv.ParseError { line, kind }}" }
}

fn mistake_at(file: Str, row_number: Size, problem: Str) -> Mistake {
  Mistake { message: "{file}, row {row_number}: {problem}" }
}

pub fn Row.cell(self, column: Str) -> Str {
  @cells.get(column) else panic("`rows` was asked for every column that's read")
}

pub fn Row.mistake(self, problem: Str) -> Mistake { mistake_at(@file, @number, problem) }

// The mistake of a cell that doesn't hold what its column should.
pub fn Row.unexpected(self, column: Str, wanted: Str) -> Mistake {
  @mistake("\"{column}\" should be {wanted}, not \"{@cell(column)}\"")
}

test "headings may be in any order or case, and blank rows are skipped" {
  found = rows("a.csv", "\u{feff} B ;Notes;a\r\n;;\r\n 2 ;x;1\r\n", ["a", "b"])
  expect found.size == 1 and found[0].cell("a") == "1" and found[0].cell("b") == "2"
}

test "a mistake names the row that a spreadsheet shows" {
  found = rows("a.csv", "a,b\n\n\"1\n1\",2\n3,4\n", ["a", "b"])
  expect found[1].mistake("wrong").message == "a.csv, row 4: wrong"
}

test "a line break is reported at the row where its cell begins, even if the row is blank" {
  _ = rows("a.csv", "\na,b,notes\n\n\"1\n1\",2,\n,,\"\n\"\n", ["a", "b"]) catch e {
    expect e.message.starts_with("a.csv, row 5: a cell runs over several lines")
    return
  }

  panic("it wasn't refused")
}

expect rows("a.csv", each("", "b\n1\n", "a,A\n1,2\n"), ["a"]) fails Mistake { .. }
expect rows("a.csv", each("a,b\n1,2,3\n", "a,b\n\"1,2\n"), ["a"]) fails Mistake { .. }

test "ignored columns change nothing whatever their headings, and one that's read can't repeat" {
  choices = ["notes", " Notes", "", "A ", "b", "B"]
  var headings: List<Text> = [each(choices), each(choices), each(choices)]
  headings.insert(each(0..4), "a")
  names = headings.map(heading => heading.trim().lower_ascii())
  text = "\n{headings.join(",")}\n{names.map(name => "in {name}").join(",")}"
  if names.count(name => name == "a") > 1 or names.count(name => name == "b") > 1 {
    expect rows("a.csv", text, ["a"], optional: ["b"]) fails Mistake {
      message: "a.csv: two columns have the same name, on line 2",
    }
  } else {
    expect rows("a.csv", text, ["a"], optional: ["b"]) is [row]
      and row.cell("a") == "in a"
      and row.cell("b") == if names.has("b") { "in b" } else { "" }
  }
}

expect rows("a.csv", "a,b,notes\n\n" + each("1,2", "1,2,3,", ",", "\"1\n1\",2"), [
  "a", "b",
]) fails Mistake {
  message: "a.csv: a row has a different number of cells than the header, on line 3",
}

test "a line break or a bad quote mark is reported before the headings, and they before a length" {
  (text, message) = each(
    ("b,b\n1\n\"2\n\"\n\"", "a.csv, row 3: a cell runs over several lines"),
    ("a,a\n1\n2\"", "on line 3"),
    ("b,b\n1", "two columns have the same name, on line 1"),
    ("b,c\n1", "needs a column headed \"a\""),
  )
  expect rows("a.csv", text, ["a"], optional: ["b"]) fails e and e.message.contains(message)
}
