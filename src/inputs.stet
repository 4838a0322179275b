// Reads the files in which the supervisor describes her workplace.
import unicode
import ./hours
import ./sheet
import ./staff { Contract, Period, Person }

pub fn read_staff(text: Str) -> List<Person> {
  var people = List<Person>(), names = Set<Text>()
  for row in sheet.rows("staff.csv", text, ["name", "skills", "hours", "per"]) {
    name = row.cell("name")
    if name.is_empty() or name.chars.any(char => char.is_unsafe_to_print()) {
      fail row.unexpected("name", "a name on one line")
    }

    if not names.add(unicode.name_key(name)) { fail row.mistake("{name} is listed twice") }
    minutes = hours.parse(row.cell("hours"))
      else fail row.unexpected("hours", "a number such as 160, 37.5 or 37:30")
    per = Period.from_name(row.cell("per").lower_ascii())
      else fail row.unexpected("per", "week or month")
    skills = skill_list(row.cell("skills"))
    people.push(Person { name, skills, contract: Contract { minutes, per } })
  }

  if people.is_empty() {
    fail sheet.Mistake { message: "staff.csv: nobody is listed" }
  }

  people
}

const skill_separators = ascii_set(",;")

fn skill_list(cell: Str) -> List<Text> {
  var skills = List<Text>()
  for skill in cell.split_in(skill_separators) {
    if not skill.is_blank() { skills.push_unique(unicode.name_key(skill)) }
  }

  skills
}
