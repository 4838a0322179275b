// Opens and saves the rota in the workplace's folder, and sets aside work that can't be saved.
import io
import ./calendar_files
import ./rota { Rota, Workplace }
import ./saved { Months, OtherNames, Renaming }
import ./sources { unreadable }

const lock_wait = 3s

// What a save needs to know about rota.json.
pub type Store {
  pub readonly former_staff: Map<Text, Months>,
  pub readonly renamings: List<Renaming>,

  // What it may hold unless someone else has changed it. A save that fails may still have replaced
  // the file, so there can be more than one.
  expected: List<List<u8>>,
}

pub data NotSaved { message: Text }

// Returns none if no rota has been saved yet.
fn read_saved(folder: Path) -> List<u8>? {
  io.read("{folder}/rota.json") catch io.Error { reason: :missing, .. } { return none }
}

pub fn open(folder: Path, workplace: Workplace) -> (Rota, Store) {
  var plan = Rota.new(workplace)
  found = read_saved(folder) catch e { fail unreadable(e) }
  contents = found else return (plan, Store { former_staff: Map(), renamings: [], expected: [] })
  OtherNames { former_staff, renamings } = saved.restore(edit plan, contents)
  (plan, Store { former_staff, renamings, expected: [contents] })
}

pub fn Store.has_saved_rota(self) -> Bool { not @expected.is_empty() }

// A save never overwrites what someone else has saved since the rota was opened.
pub fn Store.save(edit self, folder: Path, plan: Rota) {
  {
    _lock = io.lock("{folder}/", lock_wait)
    if read_saved(folder) is some(found) and not @expected.has(found) {
      name = @set_aside(folder, plan)
      fail NotSaved { message: "Someone else has changed rota.json, so yours is in {name}." }
    }

    contents = saved.encode(plan, @former_staff).into_bytes()
    @expected.push_unique(contents)
    io.save("{folder}/rota.json", contents)
    @expected = [contents]
    calendar_files.save(folder, plan) catch e {
      fail NotSaved { message: "The rota is saved, but not every calendar: {e.unquoted()}" }
    }
  } catch io.Error(e) {
    fail NotSaved { message: "Not saved: {e.unquoted()}" }
  }
}

// Keeps work that can't go in rota.json in a new file beside it, and returns that file's name.
pub fn Store.set_aside(self, folder: Path, plan: Rota) -> Text {
  contents = saved.encode(plan, @former_staff)
  var number = 0
  loop {
    number += 1
    name = "unsaved-{number}.json"
    io.save_new("{folder}/{name}", contents) catch io.Error { reason: :exists, .. } { continue }
    return name
  }
}

// The names of the files that were set aside, and whether the folder has a rota.json too.
pub data Unsaved { latest_first: List<Text>, is_beside_a_rota: Bool }

pub fn find_unsaved(folder: Path) -> Unsaved {
  entries = io.list(folder)

  // A number is used again once its file has gone, so it only settles a tie.
  latest_first = entries
    .filter(entry => entry.name.starts_with("unsaved-") and entry.name.ends_with(".json"))
    .sorted_by(entry => (entry.stat.modified, entry.name.size, entry.name[..]))
    .reversed()
    .map(entry => entry.name)
  Unsaved { latest_first, is_beside_a_rota: entries.any(entry => entry.name == "rota.json") }
}
