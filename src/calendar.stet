// One person's shifts as an iCalendar file (RFC 5545), which phones and mail programs can open.
import codec
import sha256
import unicode
import zone
import ./rota { Worker }
import ./shifts { Instant }

const max_line_bytes = 75

// Characters that some system won't have in a file's name are written as in a URL. So is % itself,
// so two people never share a file.
pub fn file_name(person: Str) -> Text {
  var name = ""
  for char in person.chars {
    is_unsafe = `/\:*?"<>|%`.chars.any(other => other == char) or (char == '.' and name.is_empty())
    if is_unsafe { name.add("%{Int(char).hex(2)}") } else { name.push_char(char) }
  }

  name + ".ics"
}

// Returns whose calendar a file is, as `unicode.name_key` gives their name.
pub fn owner_of(file: Str) -> Text? {
  unicode.name_key(try (try file.strip_suffix(".ics")).percent_decode())
}

// Times are in UTC, so they mean the same on a phone in any zone. An event's id depends only on the
// person and the day, so a shift that's changed replaces the old one when it's imported again.
pub fn text(worker: Worker, now: Moment) -> Text {
  owner = codec.hex(sha256.sha256(unicode.name_key(worker.person.name))[..8])
  var lines: List<Text> = [
    "BEGIN:VCALENDAR",
    "VERSION:2.0",
    "PRODID:-//Monthly Shift Rota//EN",
    "X-WR-CALNAME:Shifts for {escaped(worker.person.name)}",
  ]

  saved_at = stamp(now)
  for duty in worker.diary.duties {
    lines.append([
      "BEGIN:VEVENT",
      "UID:rota-{duty.day}-{owner}",
      "DTSTAMP:{saved_at}",
      "DTSTART:{stamp(moment(duty.start))}",
      "DTEND:{stamp(moment(duty.end))}",
      "SUMMARY:{duty.shift.title} shift",
      "END:VEVENT",
    ])
  }

  lines.push("END:VCALENDAR")
  lines.map(line => folded(line)).join("")
}

// Whether a file holds what `text` would give, apart from the time of saving.
pub fn is_current(worker: Worker, contents: [u8]) -> Bool {
  expected = text(worker, Moment.epoch())
  if contents.size != expected.size { return false }
  var found = contents.split('\n')
  expected.bytes.split('\n').all(
    wanted => found.next() is some(line)
      and (line == wanted or (line.starts_with("DTSTAMP:") and wanted.starts_with("DTSTAMP:")))
  )
}

fn moment(at: Instant) -> Moment { Moment.from_seconds(at * 60) }

fn stamp(at: Moment) -> Text { zone.format("%Y%m%dT%H%M%SZ", at) }

fn escaped(value: Str) -> Text {
  value.replace(`\`, `\\`).replace(";", `\;`).replace(",", `\,`)
}

// A long line goes on in the next, after a space. It's never cut inside a character.
fn folded(line: Str) -> Text {
  var out = "{line.first_bytes(max_line_bytes)}", rest = line[out.size..]
  while not rest.is_empty() {
    part = rest.first_bytes(max_line_bytes - 1)
    out.add("\r\n {part}")
    rest = rest[part.size..]
  }

  out + "\r\n"
}
