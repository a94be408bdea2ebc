// Adding, editing and removing finalists, through the page.
import test_tabs { css }
import server/scenarios { wait }
import ../main { play }
import ../team { new_team, team_with_finalists }
import ./line { verdicts }

with scenarios, test_tabs

test "a recruiter adds a finalist with their dates, and is told of each mistake" {
  play(() => {
    team = team_with_finalists()
    tab = team.open(team.rita)
    tab.click("Add finalist")
    tab.type("Name", "ben")
    tab.type("Must hear back by", "2027-02-14")
    tab.click("Add to the line")
    expect tab.texts(css(".field-error")) == ["Enter their days too."]
    tab.type("Days to decide", "3")
    tab.click("Add to the line")
    expect tab.texts(css(".field-error"))
      == ["Someone with that name is already on this shortlist."]
    tab.type("Name", "Dev")
    tab.click("Add to the line")
    expect tab.texts(css(".field-error")) == ["That date has already passed."]
    tab.type("Must hear back by", "2027-03-14")
    tab.click("Add to the line")
    expect team.order() == "Ada Ben Cleo Dev" and verdicts(tab)[3] == "Safe by 2 days"
  })
}

test "a manager adds a finalist once though the reply is lost, and a recruiter dates them" {
  play(() => {
    team = new_team()
    hana = team.open(team.hana)
    hana.click("Add finalist")
    expect not hana.is_visible("Days to decide")
    hana.type("Name", "Ada")
    hana.set_network(:lost_reply(1), only: "finalists/add")
    hana.click("Add to the line")
    wait(45s)
    expect hana.texts(css(".timing")) == ["No dates yet"]
    hana.click("More for Ada")
    expect not hana.is_visible("Record dates")

    rita = team.open(team.rita)
    rita.click("Record dates for Ada")
    rita.type("Must hear back by", "2027-03-05")
    rita.type("Days to decide", "1")
    rita.click("Save")
    expect rita.texts(css(".timing")) == ["Hear by Mar 5 · Needs 1 day"]

    rita.click("More for Ada")
    rita.click("Record dates")
    rita.type("Days to decide", "2")
    rita.click("Save")
    expect rita.texts(css(".timing")) == ["Hear by Mar 5 · Needs 2 days"]
  })
}

test "a manager writes a note on one finalist, and removes another" {
  play(() => {
    team = team_with_finalists()
    tab = team.open(team.hana)
    tab.click("More for Ada")
    tab.click("Edit name or note")
    tab.type("Note (optional)", "Can start in May")
    tab.click("Save")
    expect tab.texts(css(".note")) == ["Can start in May"]

    tab.click("More for Ben")
    tab.click("Remove from shortlist")
    tab.click("Remove")
    expect verdicts(tab) == ["Safe by 2 days", "Safe by 5 days"]
  })
}
