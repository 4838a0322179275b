// A small workplace, and other things that several modules' tests share.
import time { Date }
import ./dates { Day }

pub const staff_csv = """
  name,skills,hours,per
  Ann,senior;nurse,160,month
  Bo,nurse,24,week
  Cy,senior,160,month
  Di,carer,160,month
  """

pub fn day(text: Str) -> Day { Date.parse(text) else panic("{text} isn't a date") }
