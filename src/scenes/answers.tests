// Following an offer through to its answer, through the page.
import test_tabs { css }
import server/scenarios { wait }
import ../../share/lineup { Profile }
import ../finalists
import ../main { play }
import ../team { new_team, team_with_an_offer, team_with_finalists }
import ./page { click_each, headlines, verdicts }

with scenarios, test_tabs

test "the first choice declines on her last day, and the runner-up is hired" {
  play(() => {
    team = team_with_finalists()
    monday = team.open(team.rita)
    expect headlines(monday) == ["Ada can have until Sat, Mar 6"]
    click_each(monday, ["Plan the offer", "Save offer"])
    expect headlines(monday) == ["Ada has until Fri, Mar 5"]
    monday.close()

    wait(96h)
    friday = team.open(team.raj)
    click_each(friday, ["Ada declined", "Yes"])
    expect headlines(friday) == ["Ben can have until Wed, Mar 10"]
    click_each(friday, ["Plan the offer", "Save offer", "Ben accepted", "Yes"])
    expect headlines(friday) == ["Ben said yes"] and verdicts(friday) == ["Not needed"]
    expect friday.texts(css(".settled .badge")) == ["Declined", "Accepted"]
  })
}

test "a live offer says how far it can be extended" {
  play(() => {
    team = team_with_an_offer()
    tab = team.open(team.rita)
    expect tab.is_visible("It could run until Sat, Mar 6 before you'd lose Cleo.")
    click_each(tab, ["Change date", "Thu, Mar 4: all safe"])
    expect tab.is_visible("This gives Ada 4 days, but they need 5.")
    click_each(tab, ["Sat, Mar 6: all safe", "Save reply date"])
    expect tab.is_visible("Any later, and you'd lose Cleo.")
    click_each(tab, ["Change date", "Sun, Mar 7: 1 lost", "Save reply date"])
    expect tab.is_visible("To keep Cleo, you'd need a reply by Sat, Mar 6.")
  })
}

test "a live offer isn't promised an extension that rests on missing dates" {
  play(() => {
    team = new_team()
    team.add("Ada", hear_by: 2, days: 2)
    team.hana.send(Server.finalists.add(team.id, Profile { name: "Ben" }, none))
    team.add("Cleo", hear_by: 12, days: 2)
    team.rita.send(team.offer("Ada", until: 3))

    // March 10 keeps Cleo only if Ben turns out to need a single day.
    expect team.open(team.rita).texts(css(".step p")) == [
      "It could run until Wed, Mar 10 at most before you'd lose Cleo. Dates are missing for Ben.",
    ]
  })
}

test "an overdue offer holds up the next one until it's withdrawn" {
  play(() => {
    team = team_with_finalists()
    team.rita.send(team.offer("Ada", until: 2))
    wait(48h)
    tab = team.open(team.rita)
    expect headlines(tab) == ["Ada's reply was due Tue, Mar 2"]
    expect verdicts(tab) == ["Reply overdue", "Safe by 6 days", "Safe by 4 days"]
    click_each(tab, ["More for Ada", "Withdraw offer", "Yes"])
    expect headlines(tab) == ["Ben can have until Wed, Mar 10"]
  })
}

test "a backup who has gone frees their days, until they're put back in line" {
  play(() => {
    team = team_with_finalists()
    tab = team.open(team.rita)
    click_each(tab, ["More for Ben", "Mark as gone elsewhere", "Yes"])
    expect headlines(tab) == ["Ada can have until Wed, Mar 10"]
    click_each(tab, ["More for Ben", "Put back in line", "Yes"])
    expect headlines(tab) == ["Ada can have until Sat, Mar 6"]
  })
}

test "with two openings, a manager sees the live offer and the next, but can't log answers" {
  play(() => {
    team = team_with_finalists(openings: 2)
    team.rita.send(team.offer("Ada", until: 1))
    tab = team.open(team.hana)
    expect headlines(tab) == [
      "Ben's reply date won't change who is kept if everyone says no",
      "Ada has until Mon, Mar 1",
    ]
    tab.click("More for Ada")
    expect tab.texts(css("[role=menuitem]")) == ["Edit name or note"]
    expect not tab.is_visible("Ada accepted")
  })
}
