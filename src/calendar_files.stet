// The files in calendars/: which ones a save writes, and how they compare with the rota.
import io
import unicode
import ./calendar
import ./rota { Rota, Worker }
import ./staff { Person }

// A person, and the files that a save writes their calendar to.
data Calendar { worker: read Worker, paths: List<Path> }

// All that a save writes. If the folder can't be listed, `failure` says why, and each person has
// only the file that's under their own name.
data Targets { calendars: List<Calendar>, failure: io.Error? }

fn find_targets(folder: Path, plan: Rota) -> Targets {
  names = io.list_names("{folder}/calendars") catch e { return own_files_only(folder, plan, e) }
  Targets { calendars: calendars_among(names, folder, plan), failure: none }
}

fn own_files_only(folder: Path, plan: Rota, take failure: io.Error) -> Targets {
  Targets { calendars: calendars_among([], folder, plan), failure }
}

// `listed` has the names of the files that are there.
fn calendars_among(listed: [Text], folder: Path, plan: Rota) -> List<Calendar> {
  from plan

  var by_owner = Map<Text, List<Text>>()
  for name in listed {
    if calendar.owner_of(name) is some(owner) { by_owner.get_or_insert(owner, []).push(name) }
  }

  var calendars = List<Calendar>()
  for worker in plan.workers {
    paths = files_of(worker.person, by_owner).map(name => path_of(folder, name))
    calendars.push(Calendar { worker, paths })
  }

  calendars
}

// Returns a person's file, and any that are there under their earlier name or in another case.
fn files_of(person: Person, by_owner: Map<Text, List<Text>>) -> List<Text> {
  var names: List<Text> = by_owner.get(unicode.name_key(person.name)) else []
  names.push_unique(calendar.file_name(person.name))
  if person.earlier_name is some(name) and by_owner.get(unicode.name_key(name)) is some(files) {
    names.extend(files)
  }

  names
}

fn path_of(folder: Path, name: Str) -> Path { "{folder}/calendars/{name}" }

fn Targets.any_file(self, matches: fn(Worker, Path) -> Bool) -> Bool {
  @calendars.any(one => one.paths.any(path => matches(one.worker, path)))
}

// Everyone gets one, even with no shifts, so that none is left showing a shift that was removed.
// A failure doesn't hold up the other files, and the first is passed on at the end.
pub fn save(folder: Path, plan: Rota) {
  now = Clock.now()
  targets = {
    io.make_folders("{folder}/calendars")
    find_targets(folder, plan)
  } catch e {
    own_files_only(folder, plan, e)
  }

  var failure = targets.failure
  for one in targets.calendars {
    contents = calendar.text(one.worker, now)
    for path in one.paths {
      io.save(path, contents) catch e {
        if failure is none { failure = e }
      }
    }
  }

  if failure is some(e) { fail e }
}

// A save goes on if it can't list the folder, so this does too.
pub fn would_replace_any(folder: Path, plan: Rota) -> Bool {
  find_targets(folder, plan).any_file((_, path) => can_be_replaced(path))
}

// A save can't replace a file that it can't reach.
fn can_be_replaced(path: Path) -> Bool {
  found = io.stat(path) catch _ { return false }
  found?.kind is some(:file)
}

// If the folder can't be listed, it may have an old calendar that wasn't found.
pub fn are_current(folder: Path, plan: Rota) -> Bool {
  targets = find_targets(folder, plan)
  targets.failure is none and not targets.any_file((worker, path) => is_out_of_date(worker, path))
}

// One that can't be read is no more fit to send out than one that's missing.
fn is_out_of_date(worker: Worker, path: Path) -> Bool {
  contents = io.read(path) catch _ { return true }
  not calendar.is_current(worker, contents)
}
