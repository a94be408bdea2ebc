// The first screen, which sums up every shortlist.
import test_tabs { BrowserTab, css }
import server/scenarios { wait }
import ../../share/lineup { Profile }
import ../account { joined }
import ../finalists
import ../main { play }
import ../team { team_with_finalists }

with scenarios, test_tabs

fn rows(tab: BrowserTab) -> List<Text> {
  tab.texts(css("tbody tr:has(a) > *")).chunks(6).list().map(cells => cells.join(" | "))
}

test "the most urgent shortlist comes first, and the totals cover them all" {
  play(() => {
    team = team_with_finalists()
    (writer, nurse) = (team.another("Writer"), team.another("Nurse", openings: 3))
    _ = team.another("Analyst")
    team.hana.send(Server.finalists.add(writer.id, Profile { name: "Wim" }, none))
    for name in ["Nia", "Noor", "Ned", "Nils"] { nurse.add(name, hear_by: 1, days: 2) }
    for (name, until) in [("Nia", 4), ("Noor", 2), ("Ned", 1)] {
      team.rita.send(nurse.offer(name, until))
    }

    team.rita.send(nurse.answer("Nia", :accepted))
    wait(24h)

    // Ada could wait until tomorrow, but Cleo would be lost if she did.
    tab = team.rita.open_tab("/")
    expect rows(tab) == [
      "Nurse | Hana | Chase Ned's reply | Mon, Mar 1 | 1 lost | 1 of 3",
      "Designer | Hana | Make an offer to Ada | Today | 3 safe | 0 of 1",
      "Writer | Hana | Record dates for Wim |  | 1 unknown | 0 of 1",
      "Analyst | Hana | Add finalists |  |  | 0 of 1",
    ]

    expect tab.texts(css(".stats dd")) == ["5", "2", "1", "1"]
  })
}

test "an offer is due on the last day that it can wait without losing anyone more" {
  play(() => {
    team = team_with_finalists()

    // Cleo has no days to spare, but her turn follows Ada's, and doesn't wait for Ben's offer.
    nurse = team.another("Nurse", openings: 2)
    for (name, hear_by) in [("Ada", 1), ("Ben", 9), ("Cleo", 5)] {
      nurse.add(name, hear_by, days: 10)
    }

    team.rita.send(nurse.offer("Ada", until: 4))

    // Cleo isn't safe while Ben has no dates, but after Wednesday she's certain to be lost.
    writer = team.another("Writer")
    writer.add("Ada", hear_by: 20, days: 2)
    team.hana.send(Server.finalists.add(writer.id, Profile { name: "Ben" }, none))
    writer.add("Cleo", hear_by: 6, days: 2)

    expect rows(team.rita.open_tab("/")) == [
      "Designer | Hana | Make an offer to Ada | Tue, Mar 2 | 3 safe | 0 of 1",
      "Writer | Hana | Make an offer to Ada | Wed, Mar 3 | 1 safe 2 unknown | 0 of 1",
      "Nurse | Hana | Wait for Ada's reply | Thu, Mar 4 | 2 safe | 0 of 2",
    ]
  })
}

test "a step is due before a backup is lost, even if the next in line has no dates" {
  play(() => {
    team = team_with_finalists()

    // However few days Wim needs, Xia is lost unless he gets his offer today.
    writer = team.another("Writer")
    team.hana.send(Server.finalists.add(writer.id, Profile { name: "Wim" }, none))
    writer.add("Xia", hear_by: 2, days: 2)

    expect rows(team.rita.open_tab("/")) == [
      "Writer | Hana | Record dates for Wim | Today | 2 unknown | 0 of 1",
      "Designer | Hana | Make an offer to Ada | Tue, Mar 2 | 3 safe | 0 of 1",
    ]
  })
}

test "an offer to someone whose deadline has passed was due on that day" {
  play(() => {
    team = team_with_finalists()
    wait(72h)
    expect rows(team.rita.open_tab("/"))
      == ["Designer | Hana | Make an offer to Ada | Wed, Mar 3 | 1 safe 2 lost | 0 of 1"]
  })
}

test "a row follows its shortlist until it's filled and closed" {
  play(() => {
    team = team_with_finalists()
    team.rita.send(team.offer("Ada", until: 7))
    tab = team.hana.open_tab("/")
    expect rows(tab)
      == ["Designer | Hana | Wait for Ada's reply | Sun, Mar 7 | 1 safe 1 lost | 0 of 1"]

    team.rita.send(team.answer("Ada", :accepted))
    wait(3s)
    expect rows(tab) == ["Designer | Hana | Filled, and ready to close |  |  | 1 of 1"]

    team.rita.send(team.closing())
    wait(3s)
    expect rows(tab).is_empty()
    tab.click("Closed")
    expect rows(tab) == ["Designer | Hana | Closed |  |  | 1 of 1"]
  })
}

test "a manager with no shortlist is told how to get one" {
  play(() => {
    expect joined("omar").open_tab("/").has_text(css(".empty"), "Ask a recruiter to start one")
  })
}
