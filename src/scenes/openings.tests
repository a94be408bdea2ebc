// What the advice says when there are several openings.
import test_tabs { BrowserTab, css }
import server/scenarios { TestClient, wait }
import ../../share/lineup { Days, march, offered_until }
import ../main { play }
import ../team { Team, new_team }
import ./planning { consequences }

with scenarios, test_tabs

// Each finalist has a name, a day in March to hear by, and the days that they need.
fn team_of(openings: Int, finalists: [(Str, Int, Days)]) -> Team {
  team = new_team(openings)
  for (name, hear_by, days) in finalists { team.add(name, hear_by, days) }
  team
}

fn plan_for(team: Team, name: Str, person: TestClient) -> BrowserTab {
  person.open_tab("/shortlists/{team.id}/offer/{team.finalist(name).id}")
}

fn consequences_of(tab: BrowserTab, day: Int) -> List<Text> {
  tab.type("Reply by", "{march(day)}")
  consequences(tab)
}

const safe_unless_yes = "Every backup is safe if everyone says no."

test "a backup whom a yes would lose isn't simply called safe" {
  play(() => {
    team = team_of(2, [("Ada", 3, 2), ("Ben", 3, 4), ("Cleo", 5, 2)])
    person = if each(true, false) { team.rita } else { team.hana }
    expect consequences_of(plan_for(team, "Ada", person), 26)
      == [safe_unless_yes, "If Ben accepts, you'd lose Cleo."]

    team.rita.send(team.offer("Ada", until: 2))
    headline = "Ben's reply date won't change who is kept if everyone says no"
    expect team.open(person).is_visible(headline)
    tab = plan_for(team, "Ben", person)
    expect tab.texts(css("h1")) == [headline]
    for day in [5, 26] {
      expect consequences_of(tab, day) == [safe_unless_yes, "If Ada accepts, you'd lose Cleo."]
    }

    expect consequences_of(tab, 4) == [safe_unless_yes]

    team.rita.send(team.answer("Ada", :accepted))
    wait(3s)
    expect tab.texts(css("h1")) == ["Ben can have until Thu, Mar 4"]
    expect consequences_of(tab, 4) == ["Every backup is safe."]
  })
}

test "the warning supposes that the other offers and the next in line accept, and stops nothing" {
  play(() => {
    team = team_of(3, [("Ada", 3, 2), ("Bob", 3, 2), ("Ben", 3, 4), ("Cleo", 5, 2), ("Dan", 6, 2)])
    team.rita.send(team.offer("Ada", until: 2))
    tab = plan_for(team, "Bob", team.rita)
    expect consequences_of(tab, 3) == [safe_unless_yes]
    expect consequences_of(tab, 4) == [safe_unless_yes, "If Ada and Ben accept, you'd lose Dan."]
    expect consequences_of(tab, 10)
      == [safe_unless_yes, "If Ada and Ben accept, you'd lose Cleo and Dan."]

    tab.click("Save offer")
    expect team.finalist("Bob").stage == offered_until(10)
  })
}
