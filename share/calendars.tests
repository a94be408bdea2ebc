import ./lineup { march }

// `day` is a day in March.
pub fn holiday(day: Int) -> Holiday { Holiday { date: march(day), name: "Day {day}" } }

pub fn monday_to_friday(holidays: [Int] = []) -> Calendar {
  Calendar { weekdays: [1, 2, 3, 4, 5], holidays: holidays.map(holiday) }
}

// Each letter takes two bytes, so that a limit on bytes would show.
pub fn long_named(day: Int, letters: Size) -> Holiday {
  Holiday { date: march(day), name: "é".repeat(letters) }
}

fn change(from: [Int], to: [Int]) -> Calendar {
  monday_to_friday(from).revised(monday_to_friday(to), march(1))
}

test "a new holiday is from today to 730 days ahead, and isn't listed yet" {
  expect change([], [1, 731]) == monday_to_friday([1, 731])
  expect change([], [0]) fails e and e.message == "Day 0 has already passed."
  expect change([], [732]) fails e and e.message == "Day 732 is more than 730 days ahead."
  expect change([8], [8, 9, 8]) fails e and e.message == "That date is already listed, as Day 8."
}

test "a holiday that has passed can be kept or removed" {
  expect change([-5], [-5, 8]) == monday_to_friday([-5, 8])
  expect change([-5], []) == monday_to_friday()
}

test "a new holiday's name has at most 80 characters, but a longer one that's saved can stay" {
  saved = Calendar { weekdays: [1], holidays: [long_named(8, 100)] }
  added = Calendar { weekdays: [2], holidays: [long_named(8, 100), long_named(9, 80)] }
  expect saved.revised(added, march(1)) == added

  // A holiday that's moved or renamed is a new one.
  refused = Calendar {
    ..saved,
    holidays: [each(long_named(9, 81), long_named(9, 100), long_named(8, 99))],
  }

  expect saved.revised(refused, march(1)) fails e
    and e.message == "Keep a new holiday's name to 80 characters."
}

test "a calendar is saved in order, however it was entered" {
  entered = Calendar { weekdays: [5, 1, 4, 1, 3, 2], holidays: [holiday(400), holiday(8)] }
  expect in_force(none).revised(entered, march(1)) == monday_to_friday([8, 400])
}

// A browser could send anything.
fn is_readable(weekdays: Str, holidays: Int = 0, name: Str = "Day") -> Bool {
  listed = List.filled_by(holidays, i => "\{\"date\":\"{march(i + 1)}\",\"name\":\"{name}\"}")
  json.try_decode<Calendar>("\{\"weekdays\":{weekdays},\"holidays\":[{listed.join(",")}]}")
    is not none
}

test "a calendar isn't read if it has no weekday, a 201st holiday or one with no name" {
  expect is_readable("[7]") and not is_readable(each("[]", "[0]", "[8]"))
  expect is_readable("[1]", holidays: 200) and not is_readable("[1]", holidays: 201)
  expect not is_readable("[1]", holidays: 1, name: " ")
}
