// Starting, editing, closing and deleting a shortlist, through the page.
import test_tabs { css }
import server/scenarios { wait }
import ../account { signed_in }
import ../main { play }
import ../people { invited }
import ../shortlists
import ../team { new_team, team_with_finalists }
import ./page { click_each }

with scenarios, test_tabs

test "a recruiter starts a shortlist, which its manager can open but not manage" {
  play(() => {
    ((rita, _), (hana, hana_id)) = (invited("Rita", :recruiter), invited("Hana"))
    tab = rita.open_tab("/")
    tab.click("New shortlist")
    tab.type("Job title", "Designer")
    tab.type("Who ranks the finalists", hana_id)
    tab.type("Openings", "21")
    tab.click("Start shortlist")
    expect tab.is_visible("Enter from 1 to 20 openings.")
    tab.type("Openings", "2")
    tab.click("Start shortlist")
    expect tab.is_visible("2 openings · Ranked by Hana")

    hers = hana.open_tab("/")
    expect not hers.is_visible("New shortlist") and not hers.is_visible("People")
    hers.click("Designer")
    expect hers.address() == tab.address() and not hers.is_visible("Manage")
  })
}

test "another manager who follows the link is turned away" {
  play(() => {
    tab = invited("Omar").0.open_tab("/shortlists/{new_team().id}")
    expect tab.is_visible("That shortlist doesn't exist, or you aren't its hiring manager.")
  })
}

test "the openings can't be lowered past the offers that are out" {
  play(() => {
    team = team_with_finalists(openings: 3)
    for name in ["Ada", "Ben"] { team.rita.send(team.offer(name, until: 5)) }
    tab = team.rita.open_tab("/shortlists/{team.id}")
    tab.click("Manage")
    tab.click("Edit job")
    tab.type("Openings", "1")
    tab.click("Save")
    expect tab.is_visible("2 offers are live or accepted, so there must be at least 2 openings.")
    tab.type("Openings", "2")
    tab.click("Save")
    expect tab.is_visible("2 openings · Ranked by Hana")
  })
}

test "an admin closes a shortlist, reopens it, and at last deletes it" {
  play(() => {
    tab = signed_in("admin").open_tab("/shortlists/{new_team().id}")
    for item in ["Close shortlist", "Reopen shortlist", "Close shortlist", "Delete shortlist"] {
      click_each(tab, ["Manage", item])
    }

    tab.click("Delete")
    expect tab.address() == "/" and not tab.has_text(css("main"), "Designer")
  })
}

test "a shortlist isn't deleted unseen if it was reopened and filled while the admin was asked" {
  play(() => {
    team = team_with_finalists()
    team.rita.send(team.closing())
    tab = team.open(signed_in("admin"))
    click_each(tab, ["Manage", "Delete shortlist"])

    team.rita.send(Server.shortlists.reopen(team.id))
    team.rita.send(team.offer("Ada", until: 3))
    team.rita.send(team.answer("Ada", :accepted))
    team.rita.send(team.closing())
    wait(3s)
    tab.click("Delete")
    expect team.rita.send(Server.shortlists.list(is_closed: true)).size == 1
  })
}
