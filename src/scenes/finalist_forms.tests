// Adding, editing and removing finalists, through the page.
import test_tabs { BrowserTab, css }
import server/scenarios { wait }
import ../../share/lineup { Profile, timing }
import ../finalists
import ../main { play }
import ../team { new_team, team_with_an_offer, team_with_finalists }
import ./page { click_each, history_entries, verdicts }

with scenarios, test_tabs

test "a recruiter adds a finalist with their dates, and is told of each mistake" {
  play(() => {
    team = team_with_finalists()
    tab = team.open(team.rita)
    tab.click("Add finalist")
    tab.type("Name", "ben")
    tab.type("Must hear back by", "2027-02-14")
    tab.click("Add to the line")
    expect tab.texts(css(".field-error")) == ["Enter their days too."]
    tab.type("Days to decide", "3")
    tab.click("Add to the line")
    expect tab.texts(css(".field-error"))
      == ["Someone with that name is already on this shortlist."]
    tab.type("Name", "Dev")
    tab.click("Add to the line")
    expect tab.texts(css(".field-error")) == ["That date has already passed."]
    tab.type("Must hear back by", "2027-03-14")
    tab.click("Add to the line")
    expect team.order() == "Ada Ben Cleo Dev" and verdicts(tab)[3] == "Safe by 2 days"
  })
}

test "a manager adds a finalist once though the reply is lost, and a recruiter dates them" {
  play(() => {
    team = new_team()
    hana = team.open(team.hana)
    hana.click("Add finalist")
    expect not hana.is_visible("Days to decide")
    hana.type("Name", "Ada")
    hana.set_network(:lost_reply(1), only: "finalists/add")
    hana.click("Add to the line")
    wait(45s)
    expect hana.texts(css(".timing")) == ["No dates yet"]
    hana.click("More for Ada")
    expect not hana.is_visible("Record dates")

    rita = team.open(team.rita)
    rita.click("Record dates for Ada")
    rita.type("Must hear back by", "2027-03-05")
    rita.type("Days to decide", "1")
    rita.click("Save")
    expect rita.texts(css(".timing")) == ["Hear by Mar 5 · Needs 1 day"]

    rita.click("More for Ada")
    rita.click("Record dates")
    rita.type("Days to decide", "2")
    rita.click("Save")
    expect rita.texts(css(".timing")) == ["Hear by Mar 5 · Needs 2 days"]
  })
}

test "a recruiter records working days in either form, and the row and the history say so" {
  play(() => {
    team = new_team()
    tab = team.open(team.rita)
    tab.click("Add finalist")
    tab.type("Name", "Ada")
    tab.type("Must hear back by", "2027-03-05")
    tab.type("Days to decide", "3")
    tab.type("Kind of days", "working")
    tab.click("Add to the line")
    expect tab.texts(css(".timing, .bar")) == ["Hear by Mar 5 · Needs 3 working days", "3wd"]

    for kind in ["calendar", "working"] {
      click_each(tab, ["More for Ada", "Record dates"])
      tab.type("Kind of days", kind)
      tab.click("Save")
    }

    expect history_entries(tab)[..3] == [
      "Rita recorded that Ada must hear by Mar 5 and needs 3 working days.",
      "Rita recorded that Ada must hear by Mar 5 and needs 3 days.",
      "Rita added Ada, who must hear by Mar 5 and needs 3 working days.",
    ]
  })
}

test "a manager writes a note on one finalist, and removes another" {
  play(() => {
    team = team_with_finalists()
    tab = team.open(team.hana)
    tab.click("More for Ada")
    tab.click("Edit name or note")
    tab.type("Note (optional)", "Can start in May")
    tab.click("Save")
    expect tab.texts(css(".note")) == ["Can start in May"]

    tab.click("More for Ben")
    tab.click("Remove from shortlist")
    tab.click("Remove")
    expect verdicts(tab) == ["Safe by 2 days", "Safe by 5 days"]
  })
}

fn start_editing(tab: BrowserTab, name: Str) {
  tab.click("More for {name}")
  tab.click("Edit name or note")
}

test "a manager's form says why a name is fixed, and a recruiter's lets them change it" {
  play(() => {
    team = team_with_an_offer()
    team.rita.send(team.answer("Ada", :accepted))
    hana = team.open(team.hana)
    start_editing(hana, "Ada")
    expect hana.is_visible("Only a recruiter can change this name, since Ada is no longer in line.")
    expect hana.attribute("Name", "readonly") is not none and hana.is_focused("Note (optional)")
    hana.type("Note (optional)", "Starts in May")
    hana.click("Save")
    expect team.finalist("Ada").profile.note == "Starts in May"

    rita = team.open(team.rita)
    start_editing(rita, "Ada")
    rita.type("Name", "Zed")
    rita.click("Save")
    expect rita.is_visible("Zed said yes")
  })
}

test "a manager renames someone with no dates, unless those are recorded while the form is open" {
  play(() => {
    team = new_team()
    team.hana.send(Server.finalists.add(team.id, Profile { name: "Don" }, none))
    tab = team.open(team.hana)
    start_editing(tab, "Don")
    tab.type("Name", "Dan")
    tab.click("Save")

    start_editing(tab, "Dan")
    tab.type("Name", "Zed")
    tab.type("Note (optional)", "Keen")
    _ = team.rita.send(team.dating("Dan", timing(9, 3)))
    wait(each(0s, 5s))  // The page may or may not have heard.
    tab.click("Save")
    expect tab.has_text(css("dialog"), "Only a recruiter can rename a finalist who has dates")
    expect team.finalist("Dan").profile.note == ""

    wait(5s)
    expect tab.has_text(css("dialog"), "since Dan's dates have been recorded")
    tab.type("Name", "Dan")
    tab.click("Save")
    expect team.finalist("Dan").profile.note == "Keen"
  })
}

fn type_dates_for(tab: BrowserTab, name: Str) {
  tab.click("Record dates for {name}")
  tab.type("Must hear back by", "2027-03-09")
  tab.type("Days to decide", "3")
}

test "dates are refused if their finalist was renamed while the form was open" {
  play(() => {
    team = new_team()
    team.hana.send(Server.finalists.add(team.id, Profile { name: "Dan" }, none))
    tab = team.open(team.rita)
    type_dates_for(tab, "Dan")
    _ = team.hana.send(team.describing("Dan", Profile { name: "Zed" }))
    wait(each(0s, 5s))  // The page may or may not have heard.
    for _ in 0..2 { tab.click("Save") }
    expect tab.has_text(css("dialog"), "Nothing was saved, since Dan was renamed to Zed")
    expect tab.is_visible("Dates for Dan") and team.finalist("Zed").timing is none

    tab.click("Cancel")
    type_dates_for(tab, "Zed")
    _ = team.hana.send(team.describing("Zed", Profile { name: "Zed", note: "Keen" }))
    tab.click("Save")
    expect team.finalist("Zed").timing == timing(9, 3)
  })
}
