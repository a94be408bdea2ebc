// site/src/advice.tests compares drawn lines with a model. These are the cases that it can't draw.
import ./lineup { Stage, finalist, lineup_of, march, offered_until }
import ./workdays { every_day }

// Cleo is behind two backups who can't be reached, and who need 120 days between them.
fn date_for_cleo(hear_by: Int, adas_stage: Stage = :waiting) -> Date? {
  ada = finalist("Ada", stage: adas_stage)
  slow = ["Ben", "Dan"].map(name => finalist(name, hear_by: 1, days: 60))
  find(
    lineup_of([ada] + slow + [finalist("Cleo", hear_by: hear_by)]),
    ada,
    march(1),
    every_day(),
  )?.reply_by
}

test "a chance's date is one that can be chosen, from today to 90 days ahead" {
  expect date_for_cleo(1) is none and date_for_cleo(2) == march(1)
  expect date_for_cleo(91) == march(90) and date_for_cleo(each(92, 93, 121)) == march(91)
  expect date_for_cleo(122) is none  // She's safe even if they use their days.
}

test "a live offer still gets advice if a change of time zone puts it 91 days ahead" {
  expect date_for_cleo(100, offered_until(92)) == march(91)
}
