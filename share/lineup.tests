import codec

// Scenes start on Monday, March 1, 2027, so the examples here do too.
pub fn march(day: Int) -> Date {
  Date.of(2027, 3, 1)?.plus_days(day - 1) else panic("that day is out of range")
}

pub fn timing(hear_by: Int, days: Days, kind: DayKind = :calendar) -> Timing {
  Timing { hear_by: march(hear_by), days, kind }
}

// A finalist whose id is their name.
pub fn finalist(
  name: Str,
  hear_by: Int = 20,
  days: Days = 3,
  stage: Stage = :waiting,
  kind: DayKind = :calendar,
) -> Finalist {
  Finalist { id: name, profile: Profile { name }, timing: timing(hear_by, days, kind), stage }
}

pub fn offered_until(day: Int) -> Stage {
  :offered(Offer { made_on: march(1), reply_by: march(day) })
}

pub fn lineup_of(finalists: List<Finalist>, openings: Openings = 1) -> Lineup {
  require finalists.count(it => it.holds_opening()) <= openings

  Lineup { openings, finalists }
}

pub fn three_in_line(openings: Openings = 1) -> Lineup {
  Lineup { openings, finalists: [finalist("Ada"), finalist("Ben"), finalist("Cleo")] }
}

fn order_after_move(id: Str, ahead_of: Text?) -> Text {
  var lineup = three_in_line()
  lineup.move(id, ahead_of)
  lineup.finalists.map(it => it.id).join(" ")
}

expect order_after_move("Cleo", "Ada") == "Cleo Ada Ben"
expect order_after_move("Ada", "Cleo") == "Ben Ada Cleo"
expect order_after_move("Ada", none) == "Ben Cleo Ada"
expect order_after_move("Ben", "Ben") == "Ada Ben Cleo"
expect order_after_move("Ben", "Zed") fails e and e.kind is :not_found

test "a drag that arrives late moves nobody who has left the line meanwhile" {
  var lineup = three_in_line()
  lineup.log("Ben", :gone)
  before = copy lineup
  lineup.move("Ben", each("Ada", none))
  lineup.move("Cleo", "Ben")
  lineup.move("Ada", "Ben")
  expect lineup == before
}

test "a new finalist goes last, unless their name is taken or the list is full" {
  var lineup = three_in_line()
  expect lineup.add("4", Profile { name: " ADA " }) fails e and e.message.contains("already on")
  for number in 4..=30 { lineup.add("{number}", Profile { name: "Person {number}" }) }
  expect lineup.finalists[3].id == "4" and lineup.finalists[29].id == "30"
  expect lineup.add("31", Profile { name: "Zed" }) fails e and e.message.contains("more than 30")
}

test "a finalist can keep their name, but can't take another's" {
  var lineup = three_in_line()
  lineup.set_profile("Ben", Profile { name: "Ben", note: "Can start in May" })
  expect lineup.find("Ben")?.profile.note == "Can start in May"
  expect lineup.set_profile("Ben", Profile { name: "cleo" }) fails _
}

test "a name that's pasted with an extra space is still taken" {
  var lineup = lineup_of([finalist("Ada Lee")])
  expect lineup.add("2", Profile { name: "Ada  Lee" }) fails e and e.message.contains("already on")
}

test "finalists who were already saved with like names can still be given notes" {
  var lineup = lineup_of([finalist("Ada Lee"), finalist("Ada  Lee")])
  lineup.set_profile("Ada Lee", Profile { name: "Ada Lee", note: "Listed twice" })
  expect lineup.finalists[0].profile.note == "Listed twice"
}

// What a keyboard, a mail or a contact card may put between two words.
table Gap        | text: Str {
  space          | " "
  tab            | "\t"
  no_break       | "\u{a0}"
  wide           | "\u{3000}"
  zero_width     | " \u{200b}"
  direction_mark | "\u{200e} "
  soft_hyphen    | "\u{ad} "
}

data Spelling { edge: Gap?, gap: Gap, extra_gap: Gap?, is_capitals: Bool, is_curly: Bool }

fn Spelling.write(self, first: Str, last: Str) -> Profile {
  edge = @edge?.text else ""
  var name: Text = "{edge}{first}{@gap.text}{@extra_gap?.text else ""}{last}{edge}"
  if @is_capitals { name = unicode.upper(name) }
  if @is_curly { name = name.replace("'", "’") }
  Profile { name }
}

test "however a name is typed, it's taken just when it reads as another's" (
  one: Spelling,
  other: Spelling,
) {
  var lineup = Lineup(1)
  lineup.add("1", one.write("Zoë", "O'Neil"))
  lineup.add("2", other.write("Zoe", "O'Neil"))
  lineup.add("3", other.write("Zo", "ëO'Neil"))

  same = other.write("Zoë", "O'Neil")
  expect lineup.add("4", same) fails e and e.message.contains("already on")
  expect lineup.set_profile("2", same) fails e and e.message.contains("already on")
  lineup.set_profile("1", same)
}

test "a new deadline is within the next year, but one that has passed may be kept" {
  var lineup = three_in_line()
  expect lineup.set_timing("Ada", timing(0, 3), march(1)) fails e and e.message.contains("passed")
  expect lineup.set_timing("Ada", timing(367, 3), march(1)) fails e and e.message.contains("year")
  lineup.set_timing("Ada", timing(366, 3), march(1))
  lineup.set_timing("Ada", timing(1, 3), march(1))
  lineup.set_timing("Ada", timing(1, 5), march(9))
  expect lineup.finalists[0].timing == timing(1, 5)
}

test "the openings can't drop below the offers that are live or accepted" {
  var lineup = Lineup {
    openings: 3,
    finalists: [
      finalist("Ada", stage: :accepted),
      finalist("Ben", stage: offered_until(4)),
      finalist("Cleo", stage: :declined),
    ],
  }

  lineup.set_openings(2)
  expect lineup.set_openings(1) fails e and e.message.contains("at least 2 openings")
}

test "only someone who is in line can be removed" {
  ada = finalist("Ada", stage: each(offered_until(4), :accepted, :declined, :withdrawn, :gone))
  var lineup = Lineup { openings: 1, finalists: [ada, finalist("Ben")] }
  expect lineup.remove("Ada") fails _
  lineup.remove("Ben")
  expect lineup.finalists == [ada]
}

// A browser sends a whole lineup with each offer, and could send anything.
fn is_readable(ids: [Int], stage: Str = "waiting") -> Bool {
  people = ids.map(id => "\{\"id\":\"{id}\",\"profile\":\{\"name\":\"Ada\"},\"stage\":\"{stage}\"}")
  json.try_decode<Lineup>("\{\"openings\":1,\"finalists\":[{people.join(",")}]}") is not none
}

test "a lineup isn't read if it repeats an id, or has too many finalists or acceptances" {
  expect is_readable([1, 2]) and not is_readable([1, 2, 1])
  expect is_readable(List.filled_by(30, i => i)) and not is_readable(List.filled_by(31, i => i))
  expect is_readable([1], "accepted") and not is_readable([1, 2], "accepted")
}

// ## Offers

test "offers go out in the manager's order, until the openings run out" {
  var lineup = three_in_line(openings: 2)
  expect lineup.offer("Ben", march(4), march(1)) fails e
    and e.message == "Ada is ranked ahead of Ben, and gets the next offer."

  lineup.offer("Ada", march(4), march(1))
  lineup.offer("Ben", march(4), march(1))
  lineup.log("Ada", :accepted)
  expect lineup.offer("Cleo", march(4), march(1)) fails e
    and e.message == "Every opening already has a live or accepted offer."

  lineup.log("Ben", each(:declined, :withdrawn))
  expect lineup.offer("Ben", march(4), march(1)) fails e
    and e.message == "Ben is no longer in line."
  lineup.offer("Cleo", march(4), march(1))
}

test "a reply date is from today to 90 days ahead" {
  var lineup = three_in_line()
  expect lineup.offer("Ada", march(0), march(1)) fails e and e.message.contains("passed")
  expect lineup.offer("Ada", march(92), march(1)) fails e and e.message.contains("90 days")
  lineup.offer("Ada", march(each(1, 91)), march(1))
}

test "an overdue offer holds its opening, and can be extended" {
  var lineup = three_in_line()
  lineup.offer("Ada", march(4), march(1))
  expect lineup.offer("Ben", march(12), march(9)) fails _
  lineup.offer("Ada", march(12), march(9))
  expect lineup.finalists[0].stage == :offered(Offer { made_on: march(1), reply_by: march(12) })
}

test "nobody accepts without a live offer" {
  var lineup = lineup_of([finalist("Ada", stage: each(:waiting, :declined, :withdrawn, :gone))])
  expect lineup.log("Ada", :accepted) fails e and e.message == "Ada doesn't have a live offer."
}

test "an acceptance that falls through frees the opening" {
  var lineup = lineup_of([finalist("Ada", stage: :accepted), finalist("Ben")])
  lineup.log("Ada", each(:gone, :withdrawn, :back_in_line))
  expect lineup.free_openings() == 1
}

test "someone who is put back in line has their old place" {
  var lineup = lineup_of([finalist("Ada", stage: :declined), finalist("Ben")])
  lineup.log("Ada", :back_in_line)
  expect lineup.next_in_line()?.id == "Ada"
}

// ## Undoing an answer

test "an undo that needs an opening waits for one, and the ranking doesn't stop it" {
  var lineup =
    lineup_of([finalist("Ben", stage: :gone), finalist("Cleo", stage: :gone), finalist("Ada")])
  lineup.offer("Ada", march(5), march(1))
  if each(false, true) { lineup.log("Ada", :accepted) }
  ada = copy lineup.finalists[2]
  lineup.log("Ada", :withdrawn)
  for id in ["Ben", "Cleo"] { lineup.log(id, :back_in_line) }
  lineup.offer("Ben", march(6), march(2))
  expect lineup.undo("Ada") fails e and e.message.contains("would need an opening")
  lineup.log("Ben", :declined)
  lineup.undo("Ada")
  expect lineup.finalists[2] == ada
}

test "a place in line comes back without an opening" {
  var lineup = three_in_line()
  lineup.offer("Ada", march(5), march(1))
  (before, id) = (copy lineup, each("Ben", "Cleo"))
  lineup.log(id, :gone)
  lineup.undo(id)
  expect lineup == before
}

test "nothing is left to undo once someone is put back in line" {
  var lineup = three_in_line()
  lineup.offer("Ada", march(5), march(1))
  for outcome in [Outcome.accepted, :gone, :back_in_line] { lineup.log("Ada", outcome) }
  expect lineup.undo("Ada") fails e and e.message == "Ada has no answer that can be undone."
}

// Ada has declined, Ben has accepted and Cleo has an offer. The last release without Undo wrote it.
const saved_before_undo = [
  "82d53452d1a3047712d85d9a8c18b4c0ef7b4341646182df30a79d4341646140821b2449500319a151c0",
  "802a4342656e82df30a79d4342656e40821b2449500319a151c1c1f682e25c71c2198e5119925144436c",
  "656f82df30a79d44436c656f40821b2449500319a15102",
]

test "an older lineup still opens, and only the answers that are logged since can be undone" {
  saved = codec.from_hex(saved_before_undo.join("")) else panic("that's hex")
  var lineup = bytes.try_decode<Lineup>(saved) else panic("it should still open")
  expect lineup.finalists.map(it => it.stage) == [:declined, :accepted, offered_until(5)]
  expect lineup.finalists.all(it => it.timing?.kind == :calendar)
  expect lineup.undo("Ada") fails e and e.message.contains("no answer")
  lineup.log("Ben", :gone)
  lineup.undo("Ben")
  expect lineup.finalists[1].stage is :accepted
  expect lineup.undo("Ben") fails e and e.message.contains("no answer")
}
