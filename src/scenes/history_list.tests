import test_tabs { css }
import server/scenarios
import ../../share/lineup { Outcome, Profile }
import ../finalists
import ../history { shuffle }
import ../main { play }
import ../team { team_with_finalists }
import ./page { click_each, history_entries }

test "the history tells the manager who did what, newest first" with scenarios, test_tabs {
  play(() => {
    team = team_with_finalists()
    team.rita.send(team.offer("Ada", until: 6))
    team.raj.send(team.offer("Ada", until: 9))
    team.raj.send(team.offer("Ada", until: 9))  // This changes nothing, so it isn't recorded.
    team.raj.send(team.answer("Ada", :declined))
    team.hana.send(Server.finalists.move(team.id, team.finalist("Ben").id, none))

    tab = team.open(team.hana)
    expect tab.count(css(".history p")) == 6
    tab.click("Show all 8")
    expect history_entries(tab) == [
      "Hana ranked the line: Cleo, then Ben.",
      "Raj logged that Ada declined.",
      "Raj moved Ada's reply date to Mar 9, which stood to lose Ben and Cleo.",
      "Rita made an offer to Ada, with a reply by Mar 6.",
      "Rita added Cleo, who must hear by Mar 11 and needs 2 days.",
      "Rita added Ben, who must hear by Mar 9 and needs 4 days.",
      "Rita added Ada, who must hear by Mar 3 and needs 5 days.",
      "Rita started the shortlist for Designer, with 1 opening, ranked by Hana.",
    ]
  })
}

test "the history tells of a departure, a note, an edited job, closing and reopening"
    with scenarios, test_tabs {
  play(() => {
    team = team_with_finalists()
    team.rita.send(team.answer("Ben", :gone))
    _ = team.hana.send(team.describing("Cleo", Profile { name: "Cleo", note: "Keen" }))
    tab = team.open(team.rita)
    click_each(tab, ["Manage", "Edit job"])
    tab.type("Openings", "2")
    click_each(tab, ["Save", "Manage", "Close shortlist", "Manage", "Reopen shortlist"])
    expect history_entries(tab)[..5] == [
      "Rita reopened the shortlist.",
      "Rita closed the shortlist.",
      "Rita changed the job to Designer, with 2 openings, ranked by Hana.",
      "Hana edited the note on Cleo.",
      "Rita logged that Ben has gone elsewhere.",
    ]
  })
}

test "the history says what each undo brought back" with scenarios, test_tabs {
  play(() => {
    team = team_with_finalists()
    team.rita.send(team.answer("Cleo", :gone))
    team.rita.send(team.offer("Ada", until: 5))
    for outcome in [Outcome.accepted, :withdrawn] { team.rita.send(team.answer("Ada", outcome)) }
    for name in ["Ada", "Ada", "Cleo"] { team.raj.send(team.undoing(name)) }
    expect history_entries(team.open(team.hana))[..4] == [
      "Raj undid marking Cleo as gone, which brought back their place in line.",
      "Raj undid Ada's acceptance, which brought back their offer of Mar 1, with a reply by Mar 5.",
      "Raj undid the withdrawal of Ada's offer, which brought back their acceptance.",
      "Rita withdrew the offer to Ada.",
    ]
  })
}

test "a long history is read a page at a time, with nothing skipped or repeated"
    with scenarios, test_tabs {
  set_time_limit(2m)
  play(() => {
    team = team_with_finalists()
    shuffle(team, moves: 99)
    tab = team.open(team.rita)
    tab.click("Show more")
    newest = history_entries(tab)
    expect newest.size == 100 and newest[99].starts_with("Rita added Cleo")

    tab.click("Show older")
    expect history_entries(tab).map(it => Text(it.cut(',').0))
      == ["Rita added Ben", "Rita added Ada", "Rita started the shortlist for Designer"]
    expect not tab.is_visible("Show older")

    tab.click("Back to the newest")
    expect history_entries(tab) == newest
  })
}
