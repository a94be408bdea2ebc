// Choosing a reply date, through the page.
import test_tabs { css }
import server/scenarios { TestClient, becomes_true, wait }
import ../../share/lineup { Profile, offered_until, timing }
import ../finalists
import ../main { play }
import ../team { new_team, team_of, team_with_finalists }
import ./page { cards, click_each, consequences, turns, verdicts }

with scenarios, test_tabs

test "a recruiter sees who each reply date would lose, before anything is saved" {
  play(() => {
    team = team_with_finalists()
    tab = team.plan_for("Ada", team.rita)
    expect tab.is_visible("Ada can have until Sat, Mar 6")
    expect tab.is_visible("That's 6 days, and they need 5. Any later, and you'd lose Cleo.")
    expect tab.value("Reply by") == "2027-03-05" and consequences(tab) == ["Every backup is safe."]
    expect tab.count(css(".all-safe")) == 6 and tab.count(css(".all-lost")) == 20

    tab.click("Tue, Mar 9: 2 lost")
    expect consequences(tab) == ["You'd lose Ben and Cleo."]
    tab.click("Mon, Mar 8: 1 lost")
    expect consequences(tab) == ["You'd lose Cleo."]
    expect verdicts(tab) == ["Deciding", "Safe, just in time", "Lost by 2 days"]
    expect team.finalist("Ada").stage is :waiting

    tab.click("Save offer")
    expect tab.address() == "/shortlists/{team.id}"
      and team.finalist("Ada").stage == offered_until(8)
  })
}

test "a date that's too short is warned of, and one that has passed can't be saved" {
  play(() => {
    team = team_with_finalists()
    wait(72h)
    tab = team.plan_for("Ada", team.rita)
    expect tab.is_visible("That's 3 days, but they need 5. Any later, and you'd lose Cleo.")
    tab.type("Reply by", "2027-03-06")
    expect consequences(tab) == [
      "Every backup is safe.",
      "This gives Ada 3 days, but they need 5.",
      "Ada had to hear back by Wed, Mar 3, and may have gone elsewhere.",
    ]

    tab.type("Reply by", "2027-03-03")
    expect consequences(tab) == ["That reply date has already passed."]
    expect tab.is_disabled("Save offer") and tab.is_disabled("Wed, Mar 3")
  })
}

test "the advice owns up to missing backups, missing dates, and backups who can't be kept" {
  play(() => {
    team = new_team()
    team.add("Ada", hear_by: 3, days: 2)
    expect team.plan_for("Ada", team.rita).is_visible("Ada has no backup")

    team.add("Ben", hear_by: 1, days: 2)
    team.hana.send(Server.finalists.add(team.id, Profile { name: "Cleo" }, none))
    tab = team.plan_for("Ada", team.rita)
    expect tab.is_visible("It's too soon to say how long Ada can have")
    expect tab.is_visible("Ben would be lost whatever the date. Dates are missing for Cleo.")
    expect consequences(tab) == ["You'd lose Ben.", "With dates missing, you can't count on Cleo."]

    team.add("Dev", hear_by: 12, days: 2)
    expect becomes_true(5s, () => tab.is_visible("Ada can have until Mon, Mar 8 at most"))
  })
}

test "an only finalist's offer screen, and then their card, say that nobody else is in line" {
  play(() => {
    team = team_of([("Ada", 3, 5)])
    tab = team.plan_for("Ada", team.rita)
    expect consequences(tab) == ["Nobody else is in line."]
    tab.click("Save offer")
    expect cards(tab) == ["Ada has until Fri, Mar 5", "Nobody else is in line."]
  })
}

test "the planner starts where a finalist's working days run out, and marks the days off" {
  play(() => {
    team = new_team()
    team.work_monday_to_friday([26, 29])
    team.add("Ada", hear_by: 3, days: 6, kind: :working)
    team.add("Ben", hear_by: 8, days: 2)
    tab = team.plan_for("Ada", team.rita)
    expect tab.value("Reply by") == "2027-03-08" and consequences(tab) == ["You'd lose Ben."]
    expect tab.texts(css(".calendar .day-off b")).join(" ") == "6 7 13 14 20 21 26 27 28"
    tab.click("Sun, Mar 7, day off: all safe")
    expect consequences(tab)
      == ["Every backup is safe.", "This gives Ada 5 working days, but they need 6."]
    tab.resize(390, 800)
    expect tab.is_visible("Holidays: Day 26 (Fri, Mar 26).")
  })
}

test "the planner starts 90 days ahead if a finalist's working days would outlast that" {
  play(() => {
    team = new_team()
    team.work_monday_to_friday([8, 9, 10, 11, 12, 15])
    team.add("Ada", hear_by: 3, days: 60, kind: :working)
    tab = team.plan_for("Ada", team.rita)
    expect tab.value("Reply by") == "2027-05-30" and not tab.is_disabled("Save offer")
    expect tab.is_visible("This gives Ada 59 working days, but they need 60.")
  })
}

test "an offer that's left until Saturday is due on Sunday's deadline, and can still be saved" {
  play(() => {
    team = new_team()
    team.work_monday_to_friday()
    team.add("Ada", hear_by: 7, days: 2)
    team.add("Ben", hear_by: 19, days: 2)
    monday = team.rita.open_tab("/")
    expect monday.is_visible("Fri, Mar 5")
    monday.close()

    wait(120h)
    tab = team.rita.open_tab("/")
    expect tab.is_visible("Sun, Mar 7")
    tab.click("Designer")
    expect verdicts(tab)[0] == "Lost by 1 day"
    click_each(tab, ["Plan the offer", "Save offer"])
    expect tab.is_visible("Offered Mar 6")
    expect turns(tab) == ["Mar 6 – Mar 7", "Mar 8 – Mar 9"]
  })
}

test "a day off isn't one of a finalist's working days, even if their offer is made on it" {
  play(() => {
    team = new_team()
    team.work_monday_to_friday()
    team.add("Ada", hear_by: 7, days: 2, kind: :working)
    wait(120h)
    expect team.plan_for("Ada", team.rita).value("Reply by") == "2027-03-09"
  })
}

test "a hiring manager can try dates, but not save one" {
  play(() => {
    team = team_with_finalists()
    tab = team.plan_for("Ada", team.hana)
    tab.click("Sun, Mar 7: 1 lost")
    expect consequences(tab) == ["You'd lose Cleo."] and not tab.is_visible("Save offer")
  })
}

test "Save is stopped once if a backup's deadline changes under the recruiter's eyes" {
  play(() => {
    team = team_with_finalists()
    tab = team.plan_for("Ada", team.rita)
    _ = team.raj.send(team.dating("Ben", timing(2, 4)))
    wait(3s)
    tab.click("Save offer")
    expect team.finalist("Ada").stage is :waiting and consequences(tab) == ["You'd lose Ben."]
    tab.click("Save offer")
    expect team.finalist("Ada").stage == offered_until(5)
  })
}

test "the planner gives way if its finalist is outranked meanwhile" {
  play(() => {
    team = team_with_finalists()
    tab = team.plan_for("Ada", team.rita)
    team.hana.send(Server.finalists.move(team.id, team.finalist("Ada").id, none))
    wait(3s)
    expect tab.is_visible("Ben is ranked ahead of Ada, and gets the next offer.")
    expect tab.count(css("h1")) == 0 and not tab.is_visible("Save offer")
  })
}

test "of two recruiters who press Save together, the second is told, and changes nothing" {
  play(() => {
    team = team_with_finalists()
    (rita, raj) = (team.plan_for("Ada", team.rita), team.plan_for("Ada", team.raj))
    raj.type("Reply by", "2027-03-08")
    raj.set_network(:late_request(2s), only: "offers/save")
    raj.click("Save offer")
    rita.click("Save offer")
    expect becomes_true(10s, () => raj.has_text(css("body"), "Nothing was saved"))
    expect raj.is_visible("Ada already has an offer, until Fri, Mar 5.")
  })
}

test "an offer is saved, and the recruiter told so, even if a message is lost" {
  play(() => {
    team = team_with_finalists()
    tab = team.plan_for("Ada", team.rita)
    tab.set_network(each(:lost_request(1), :lost_reply(1)), only: "offers/save")
    tab.click("Save offer")
    expect becomes_true(45s, () => tab.is_visible("Ada has until Fri, Mar 5."))
    expect team.finalist("Ada").stage == offered_until(5)
  })
}

test "the longest line there can be is still planned and drawn" {
  set_time_limit(2m)
  play(() => {
    team = new_team()
    team.add("Ada", hear_by: 1, days: 60)
    for number in 2..=30 { team.add("Person {number}", hear_by: 366, days: 60) }
    tab = team.plan_for("Ada", team.rita)

    // If Ada replies by day 5, the seventh backup's turn begins on day 6 + 6 × 60.
    expect tab.texts(css("h1")) == ["Ada can have until Fri, Mar 5"]
    expect tab.count(css(".is-safe")) == 6 and tab.count(css(".is-lost")) == 23
    expect tab.count(css(".bar")) == 3 and tab.count(css(".runs-on")) == 1
  })
}
