// Reads the files in the workplace's folder.
import io
import ./inputs
import ./sheet { Mistake }
import ./staff { Person }

fn read(folder: Path, name: Str) -> Text {
  io.read_text("{folder}/{name}") catch e { fail Mistake { message: "can't read {e}" } }
}

pub fn load(folder: Path) -> List<Person> { inputs.read_staff(read(folder, "staff.csv")) }
