// What the page says of backups who are only lost to the days of someone who can't be kept.
import test_tabs { css }
import server/scenarios { wait }
import ../../share/lineup { Profile, timing }
import ../finalists
import ../main { play }
import ../team { Team, team_of }
import ./page { cards, click_each, verdicts }

with scenarios, test_tabs

// Ben's ten days push Cleo past her deadline, however soon Ada replies.
fn team_with_slow_ben(hear_by: Int) -> Team {
  team_of([("Ada", 3, 5), ("Ben", hear_by, 10), ("Cleo", 8, 2)])
}

test "the advice doesn't give up on someone behind a backup who can't be reached" {
  play(() => {
    team = team_with_slow_ben(hear_by: 1)
    tab = team.open(team.rita)
    expect cards(tab) == [
      "Ada's reply date could still cost you Cleo",
      "Ben would be lost whatever the date. Without Ben, Cleo would have a chance if Ada replies by Sun, Mar 7.",
    ]
    expect verdicts(tab)[2] == "Lost by 8 days"

    click_each(tab, ["More for Ben", "Mark as gone elsewhere", "Yes"])
    expect cards(tab) == [
      "Ada can have until Sun, Mar 7",
      "That's 7 days, and they need 5. Any later, and you'd lose Cleo.",
    ]
  })
}

test "everyone with a chance is named, and the date keeps them all" {
  play(() => {
    team = team_with_slow_ben(hear_by: 1)
    team.add("Dan", hear_by: 3, days: 4)
    team.add("Eve", hear_by: 9, days: 3)
    advice: List<Text> = [
      "Ada's reply date could still cost you Cleo and Eve",
      "Ben and Dan would be lost whatever the date. Without Ben and Dan, Cleo and Eve would have a chance if Ada replies by Sat, Mar 6.",
    ]

    tab = team.open(team.rita)
    expect cards(tab) == advice
    tab.click("Plan the offer")
    expect tab.texts(css("hgroup h1, hgroup p")) == advice
  })
}

test "a live offer's card passes over a backup whom its reply date loses" {
  play(() => {
    team = team_with_slow_ben(hear_by: 4)
    team.rita.send(team.offer("Ada", until: 5))
    expect cards(team.open(team.hana)) == [
      "Ada has until Fri, Mar 5",
      "To keep Ben, you'd need a reply by Wed, Mar 3. Without Ben, Cleo would have a chance if Ada replies by Sun, Mar 7.",
    ]
  })
}

test "a live offer's card looks again from today if its reply date gives nobody a chance" {
  play(() => {
    team = team_with_slow_ben(hear_by: 1)
    team.rita.send(team.offer("Ada", until: 9))
    expect cards(team.open(team.rita)) == [
      "Ada has until Tue, Mar 9",
      "Ben would be lost whatever the date. Without Ben, Cleo would have a chance if Ada replies by Sun, Mar 7.",
    ]

    team.work_monday_to_friday()
    _ = team.rita.send(team.dating("Cleo", timing(7, 2)))
    expect cards(team.open(team.rita))[1]
      == "Ben would be lost whatever the date. Without Ben, Cleo would have a chance if Ada replies by Thu, Mar 4."
  })
}

test "an overdue offer's advice starts from today, and is only on the offer screen" {
  play(() => {
    team = team_with_slow_ben(hear_by: 3)
    team.rita.send(team.offer("Ada", until: 2))
    wait(48h)
    tab = team.open(team.rita)
    expect not tab.has_text(css(".step"), "chance")
    tab.click("Change date")
    expect tab.texts(css("hgroup h1, hgroup p")) == [
      "Ada's reply date could still cost you Cleo",
      "Ben would be lost whatever the date. Without Ben, Cleo would have a chance if Ada replies by Sun, Mar 7.",
    ]
  })
}

test "a chance's date is \"at most\" only if dates are missing ahead of it" {
  play(() => {
    team = team_with_slow_ben(hear_by: 1)
    team.hana.send(Server.finalists.add(team.id, Profile { name: "Dan" }, none))
    expect cards(team.open(team.rita)) == [
      "It's too soon to say how long Ada can have",
      "Ben would be lost whatever the date. Dates are missing for Dan. Without Ben, Cleo would have a chance if Ada replies by Sun, Mar 7.",
    ]

    team.hana.send(
      Server.finalists.move(team.id, team.finalist("Dan").id, team.finalist("Cleo").id)
    )
    expect cards(team.open(team.rita))[1].ends_with("if Ada replies by Sat, Mar 6 at most.")
  })
}
