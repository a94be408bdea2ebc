// A decision is saved only if what it's about is still as the person saw it.
import test_tabs { css }
import server/scenarios { wait }
import ../../share/lineup { timing }
import ../account { signed_in }
import ../history
import ../main { play }
import ../shortlists
import ../team { Team, team_with_finalists }

// Add a row for each new button that decides or deletes something.
table Decision | clicks: Str {
  offer        | "Save offer"
  answer       | "Ada declined, Yes"
  withdraw     | "More for Ada, Withdraw offer, Yes"
  undo         | "More for Ada, Undo, Yes"
  remove       | "More for Ada, Remove from shortlist, Remove"
  close        | "Manage, Close shortlist"
  delete       | "Manage, Delete shortlist, Delete"
}

fn change_adas_dates(team: Team) {
  was_closed = team.shortlist().is_closed
  if was_closed { team.raj.send(Server.shortlists.reopen(team.id)) }
  _ = team.raj.send(team.dating("Ada", timing(2, 4)))
  if was_closed { team.raj.send(team.closing()) }
}

// Gives none once the shortlist has been deleted.
fn last_change(team: Team) -> history.Entry? {
  entries = team.raj.send(Server.history.list(team.id)) catch e {
    expect e.kind is :not_found
    return none
  }

  entries[0]
}

test "each decision is stopped once by someone else's change" with scenarios, test_tabs {
  set_time_limit(2m)
  play(() => {
    (team, decision) = (team_with_finalists(), each(Decision.all))
    if decision is :answer | :withdraw { team.rita.send(team.offer("Ada", until: 5)) }
    if decision is :undo { team.rita.send(team.answer("Ada", :gone)) }
    if decision is :delete { team.rita.send(team.closing()) }
    tab = team.open(signed_in("admin"))
    if decision is :offer { tab.click("Plan the offer") }

    // The change comes either just before the press, or while its request is on the way.
    is_on_the_way = each(false, true)
    if is_on_the_way {
      tab.set_network(:late_request(1s))
      for label in decision.clicks.split_text(", ") { tab.click(label) }
    }

    change_adas_dates(team)
    theirs = last_change(team)
    wait(5s)
    if not is_on_the_way {
      for label in decision.clicks.split_text(", ") { tab.click(label) }
    }

    expect last_change(team) == theirs and tab.has_text(css("body"), "has changed")
    tab.set_network(:ok)
    for label in decision.clicks.split_text(", ") { tab.click(label) }
    expect last_change(team) != theirs
  })
}
