// Changes the files between generated keys, and compares the screen with a plain model.
import server/scenarios { write_file }
import ../helpers
import ../main { list_title, on_machine, screen_after, start }
import ./keyboard { down, escape, home }

const nurses = ["Ann", "Bo", "Cy"]

table File | path: Str         | contents: Str {
  staff    | "ward/staff.csv"  | "name,skills,hours,per\nAnn,nurse,9,week\nBo,nurse,9,week\nCy,nurse,9,week\n"
  leave    | "ward/leave.csv"  | "name,from,to\n"
  cover    | "ward/cover.csv"  | "shift,skill,needed,days\nearly,nurse,4,\n"
  shifts   | "ward/shifts.csv" | helpers.shifts_csv
}

// What's in the folder: who has leave on 1 February, and what's wrong with one of the files.
type Fault = extra_row | not_utf8 | denied
data Folder { is_away: [Bool; 3], fault: (File, Fault)? }

fn Folder.write(self) {
  for file in File.all {
    var contents: Text = file.contents
    for row, name in nurses {
      if file is :leave and @is_away[row] { contents.add("{name},2027-02-01,\n") }
    }

    if @fault == (file, Fault.extra_row) { contents.add("\nNobody,,") }
    write_file(
      file.path,
      if @fault == (file, Fault.not_utf8) { [0xff] } else { contents.into_bytes() },
    )
  }

  scenarios.main_host().edit_disk(disk => {
    disk.denied = if @fault is some((file, :denied)) { [file.path] } else { [] }
  })
}

table Key | bytes: Str {
  enter   | "\r"
  escape  | keyboard.escape
  home    | keyboard.home
  undo    | "u"
  save    | "s"
}

// What the program should hold, with the cursor on the nurses' shortage on 1 February.
data Model {
  folder: Folder,
  is_away: [Bool; 3],
  given: List<Size> = [],
  is_list_open: Bool = false,
  is_unsaved: Bool = false,
}

fn Model.free(self) -> List<Size> {
  [0, 1, 2].filter_map(row => if @is_away[row] or @given.has(row) { none } else { Size(row) })
}

fn Model.press(edit self, key: Key, folder: Folder) {
  if folder.fault is not some((:leave, _)) { @is_away = folder.is_away }
  if @is_list_open {
    if folder != @folder or key is :escape {
      @is_list_open = false
    } else if key is :enter and @free().first() is some(row) {
      @given.push(row)
      (@is_list_open, @is_unsaved) = (false, true)
    }
  } else if key is :enter {
    @is_list_open = folder.fault is none
  } else if key is :undo and @given.pop() is not none {
    @is_unsaved = true
  } else if key is :save {
    @is_unsaved = false
  }

  @folder = folder
}

fn Model.check(self, shown: Str) {
  lines = shown.lines()
  for row in 0..nurses.size {
    cell = match (@given.has(row), @is_away[row]) {
      (true, true) => "*E "
      (true, false) => " E "
      (false, true) => "~~~"
      (false, false) => " · "
    }

    expect lines[2 + row].starts_with("{nurses[row].pad_end(14)} · {cell}")
  }

  expect shown.contains(list_title) == @is_list_open and shown.contains("Unsaved") == @is_unsaved

  // Any name below the staff's rows is a suggestion, unless it has a reason or was just chosen.
  offers =
    lines[5..].filter(line => not ["It would", "Already", "takes"].any(word => line.contains(word)))
  offered = nurses.filter(name => offers.any(line => line.contains(name)))
  expect offered == if @folder.fault is none { @free().map(row => nurses[row]) } else { [] }
}

// The folder may be written again before each key.
type Steps = List<(Folder?, Key)> where it.size <= 12

test "whatever happens to the files between keys, only those free in them now are offered" (
  steps: Steps,
) with scenarios {
  on_machine(() => {
    var folder = Folder { is_away: [false; 3], fault: none }
    var model = Model { folder, is_away: folder.is_away }
    folder.write()
    program = start()
    to_shortage = down.repeat(6)
    _ = screen_after(program, to_shortage)
    for (written, key) in [(none, Key.enter)] + steps {
      if written is some(contents) {
        folder = contents
        folder.write()
      }

      before = copy model
      model.press(key, folder)
      var shown = screen_after(program, key.bytes)
      if folder.fault is not some((:leave, _)) {
        was_faulty = before.folder.fault is some((:leave, _))
        expect shown.contains("read again") == (was_faulty or before.is_away != model.is_away)
      }

      if folder.fault is some((file, _))
          and (folder.fault != before.folder.fault or key is :enter or before.is_list_open) {
        expect shown.contains("{file.name}.csv")
      }

      if model.given.size < before.given.size { shown = screen_after(program, to_shortage) }
      model.check(shown)
    }
  })
}
