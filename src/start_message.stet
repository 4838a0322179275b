// Words what the supervisor is told when she opens the rota.
import ./calendar_files
import ./folder { Store }
import ./rota { Rota }
import ./sources

// It's empty if there's nothing to tell.
pub fn text(path: Path, plan: Rota, store: Store) -> Text {
  topics = [
    missing_rota(path, plan, store),
    former_staff(store),
    renamings(store),
    unsaved_work(path),
    outdated_calendars(path, plan, store),
    missing_skills(plan),
    unnamed_skills(plan),
  ]
  topics.filter_map(topic => topic).join("\n")
}

// The calendars may be the last copy of its shifts.
fn missing_rota(path: Path, plan: Rota, store: Store) -> Text? {
  if store.has_saved_rota() or not calendar_files.would_replace_any(path, plan) { return none }
  "rota.json is missing, and saving will replace the staff's calendars."
}

fn former_staff(store: Store) -> Text? {
  if store.former_staff.is_empty() { return none }
  "Not in staff.csv, so their shifts aren't counted: {store.former_staff.keys().join(", ")}"
}

fn renamings(store: Store) -> Text? {
  if store.renamings.is_empty() { return none }
  store.renamings
    .map(name => "{name.to} has the shifts that were saved under {name.from}.")
    .join("\n")
}

fn unsaved_work(path: Path) -> Text? {
  found = folder.find_unsaved(path) catch e { return sources.unreadable(e).message }
  latest = try found.latest_first.first()
  var words = "{latest} has unsaved work. To use it, quit and rename it to rota.json."
  if found.is_beside_a_rota {
    words.add("\nThat replaces the saved rota, which may have other work, so copy that first.")
  }

  if found.latest_first.size > 1 {
    words.add("\nOlder work is in {found.latest_first[1..].join(", ")}.")
  }

  words
}

fn outdated_calendars(path: Path, plan: Rota, store: Store) -> Text? {
  if not store.has_saved_rota() or calendar_files.are_current(path, plan) { return none }
  "The calendars are out of date. Press s to rewrite them."
}

fn missing_skills(plan: Rota) -> Text? {
  skills = plan.missing_skills().map(skill => "\"{skill}\"")
  if skills.is_empty() { return none }
  "Nobody has {skills.join(" or ")}, which cover.csv needs."
}

fn unnamed_skills(plan: Rota) -> Text? {
  skills = plan.unnamed_skills().map((skill, names) => "\"{skill}\" ({names.join(", ")})")
  if skills.is_empty() { return none }
  "cover.csv never names {skills.join(", ")}."
}
