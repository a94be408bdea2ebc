// A decision is saved only if what it's about is still as the person saw it.
import test_tabs { css }
import server/scenarios { wait }
import ../../share/lineup { timing }
import ../account { signed_in }
import ../calendar
import ../history
import ../main { play }
import ../shortlists
import ../team { Team, team_with_an_offer, team_with_finalists }
import ./page { click_each }

// Add a row for each new button that decides or deletes something.
table Decision | clicks: Str {
  offer        | "Save offer"
  answer       | "Ada declined, Yes"
  withdraw     | "More for Ada, Withdraw offer, Yes"
  undo         | "More for Ada, Undo, Yes"
  remove       | "More for Ada, Remove from shortlist, Remove"
  close        | "Manage, Close shortlist"
  delete       | "Manage, Delete shortlist, Delete"
}

fn change_adas_dates(team: Team) {
  was_closed = team.shortlist().is_closed
  if was_closed { team.raj.send(Server.shortlists.reopen(team.id)) }
  _ = team.raj.send(team.dating("Ada", timing(2, 4)))
  if was_closed { team.raj.send(team.closing()) }
}

// Gives none once the shortlist has been deleted.
fn last_change(team: Team) -> history.Entry? {
  entries = team.raj.send(Server.history.list(team.id)) catch e {
    expect e.kind is :not_found
    return none
  }

  entries[0]
}

test "each decision is stopped once by someone else's change" with scenarios, test_tabs {
  set_time_limit(2m)
  play(() => {
    (team, decision) = (team_with_finalists(), each(Decision.all))
    if decision is :answer | :withdraw { team.rita.send(team.offer("Ada", until: 5)) }
    if decision is :undo { team.rita.send(team.answer("Ada", :gone)) }
    if decision is :delete { team.rita.send(team.closing()) }
    tab = team.open(signed_in("admin"))
    if decision is :offer { tab.click("Plan the offer") }

    // The change comes either just before the press, or while its request is on the way.
    (clicks, is_on_the_way) = (decision.clicks.split_text(", ").list(), each(false, true))
    if is_on_the_way {
      tab.set_network(:late_request(1s))
      click_each(tab, clicks)
    }

    change_adas_dates(team)
    theirs = last_change(team)
    wait(5s)
    if not is_on_the_way { click_each(tab, clicks) }

    expect last_change(team) == theirs and tab.has_text(css("body"), "has changed")
    tab.set_network(:ok)
    click_each(tab, clicks)
    expect last_change(team) != theirs
  })
}

test "a calendar is stopped if someone it would lose is marked as gone before it arrives"
    with scenarios, test_tabs {
  play(() => {
    team = team_with_an_offer()
    tab = team.rita.open_tab("/working-days")
    click_each(tab, ["Saturday", "Sunday", "Review and save"])
    team.raj.send(team.answer("Cleo", :gone))
    theirs = last_change(team)
    wait(each(0s, 5s))  // The page may or may not have heard.
    tab.click("Save")
    expect tab.has_text(css("form"), "Nothing was saved") and last_change(team) == theirs
    expect team.rita.send(Server.calendar.saved()) is none

    click_each(tab, ["Review and save", "Save"])
    expect team.calendar().weekdays == [1, 2, 3, 4, 5] and last_change(team) == theirs
  })
}

test "an offer is stopped once by a new holiday" with scenarios, test_tabs {
  play(() => {
    team = team_with_finalists()
    team.work_monday_to_friday()
    tab = team.open(team.raj)
    tab.click("Plan the offer")
    team.work_monday_to_friday([8])
    wait(each(0s, 5s))
    tab.click("Save offer")
    expect team.finalist("Ada").stage is :waiting and tab.has_text(css("body"), "has changed")
    tab.click("Save offer")
    expect team.finalist("Ada").stage is :offered(_)
  })
}
