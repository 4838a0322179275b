// Reads the files in the workplace's folder.
import io
import zone { Zone }
import ./inputs
import ./rota { Workplace }
import ./sheet { Mistake }
import ./shifts { Timetable }

fn read(folder: Path, name: Str) -> Text {
  io.read_text("{folder}/{name}") catch e { fail Mistake { message: "can't read {e}" } }
}

pub fn load(folder: Path, clocks: Zone) -> Workplace {
  var people = inputs.read_staff(read(folder, "staff.csv"))
  inputs.add_leave(edit people, read(folder, "leave.csv"))
  Workplace {
    people,
    timetable: Timetable { times: inputs.read_shifts(read(folder, "shifts.csv")), zone: clocks },
    requirements: inputs.read_cover(read(folder, "cover.csv")),
  }
}
