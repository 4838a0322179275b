// Reads and writes the files that the program keeps in the workplace's folder.
import io
import ./calendar_files
import ./rota { Rota, Workplace }
import ./saved { Months, OtherNames, Renaming }
import ./sources { unreadable }

const lock_wait = 3s

// What a save needs to know about rota.json.
pub type Store {
  pub readonly former_staff: Map<Text, Months>,
  renamings: List<Renaming>,

  // What it may hold unless someone else has changed it. A save that fails may still have replaced
  // the file, so there can be more than one.
  expected: List<List<u8>>,
}

pub data NotSaved { message: Text }

// Returns none if no rota has been saved yet.
fn read_saved(folder: Path) -> List<u8>? {
  io.read("{folder}/rota.json") catch io.Error { reason: :missing, .. } { return none }
}

pub fn open(folder: Path, workplace: Workplace) -> (Rota, Store) {
  var plan = Rota.new(workplace)
  found = read_saved(folder) catch e { fail unreadable(e) }
  contents = found else return (plan, Store { former_staff: Map(), renamings: [], expected: [] })
  OtherNames { former_staff, renamings } = saved.restore(edit plan, contents)
  (plan, Store { former_staff, renamings, expected: [contents] })
}

// A save never overwrites what someone else has saved since the rota was opened.
pub fn Store.save(edit self, folder: Path, plan: Rota) {
  {
    _lock = io.lock("{folder}/", lock_wait)
    if read_saved(folder) is some(found) and not @expected.has(found) {
      name = @set_aside(folder, plan)
      fail NotSaved { message: "Someone else has changed rota.json, so yours is in {name}." }
    }

    contents = saved.encode(plan, @former_staff).into_bytes()
    @expected.push_unique(contents)
    io.save("{folder}/rota.json", contents)
    @expected = [contents]
    calendar_files.save(folder, plan) catch e {
      fail NotSaved { message: "The rota is saved, but not every calendar: {e.unquoted()}" }
    }
  } catch io.Error(e) {
    fail NotSaved { message: "Not saved: {e.unquoted()}" }
  }
}

// Keeps work that can't go in rota.json in a new file beside it, and returns that file's name.
pub fn Store.set_aside(self, folder: Path, plan: Rota) -> Text {
  contents = saved.encode(plan, @former_staff)
  var number = 0
  loop {
    number += 1
    name = "unsaved-{number}.json"
    io.save_new("{folder}/{name}", contents) catch io.Error { reason: :exists, .. } { continue }
    return name
  }
}

// Returns all that the supervisor should be told when she opens the rota, which may be nothing.
pub fn Store.warning(self, folder: Path, plan: Rota) -> Text {
  warnings = [
    @missing_rota_warning(folder, plan),
    @former_staff_warning(),
    @renamings_warning(),
    unsaved_work_warning(folder),
    @calendars_warning(folder, plan),
    missing_skills_warning(plan),
    unnamed_skills_warning(plan),
  ]
  warnings.filter_map(warning => warning).join("\n")
}

fn Store.has_saved_rota(self) -> Bool { not @expected.is_empty() }

// The calendars may be the last copy of its shifts.
fn Store.missing_rota_warning(self, folder: Path, plan: Rota) -> Text? {
  if @has_saved_rota() or not calendar_files.would_replace_any(folder, plan) { return none }
  "rota.json is missing, and saving will replace the staff's calendars."
}

fn Store.calendars_warning(self, folder: Path, plan: Rota) -> Text? {
  if not @has_saved_rota() or calendar_files.are_current(folder, plan) { return none }
  "The calendars are out of date. Press s to rewrite them."
}

fn missing_skills_warning(plan: Rota) -> Text? {
  skills = plan.missing_skills().map(skill => "\"{skill}\"")
  if skills.is_empty() { return none }
  "Nobody has {skills.join(" or ")}, which cover.csv needs."
}

fn unnamed_skills_warning(plan: Rota) -> Text? {
  skills = plan.unnamed_skills().map((skill, names) => "\"{skill}\" ({names.join(", ")})")
  if skills.is_empty() { return none }
  "cover.csv never names {skills.join(", ")}."
}

fn Store.former_staff_warning(self) -> Text? {
  if @former_staff.is_empty() { return none }
  "Not in staff.csv, so their shifts aren't counted: {@former_staff.keys().join(", ")}"
}

fn Store.renamings_warning(self) -> Text? {
  if @renamings.is_empty() { return none }
  @renamings.map(name => "{name.to} has the shifts that were saved under {name.from}.").join("\n")
}

fn unsaved_work_warning(folder: Path) -> Text? {
  entries = io.list(folder) catch e { return unreadable(e).message }

  // A number is used again once its file has gone, so it only settles a tie.
  latest_first = entries
    .filter(entry => entry.name.starts_with("unsaved-") and entry.name.ends_with(".json"))
    .sorted_by(entry => (entry.stat.modified, entry.name.size, entry.name[..]))
    .reversed()
    .map(entry => entry.name)
  latest = try latest_first.first()
  var warning = "{latest} has unsaved work. To use it, quit and rename it to rota.json."
  if entries.any(entry => entry.name == "rota.json") {
    warning.add("\nThat replaces the saved rota, which may have other work, so copy that first.")
  }

  if latest_first.size > 1 {
    warning.add("\nOlder work is in {latest_first[1..].join(", ")}.")
  }

  warning
}
