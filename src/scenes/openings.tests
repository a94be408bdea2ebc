// What the advice says when there are several openings.
import locale
import messages
import test_tabs { BrowserTab, css }
import server/scenarios { TestClient, wait }
import ../../share/forecast { Small }
import ../../share/lineup { Days, march, offered_until }
import ../../share/workdays { every_day }
import ../main { play }
import ../team { Team, new_team, team_of }
import ./page { consequences, names, verdicts }

with scenarios, test_tabs
with Intl = messages.English {}

fn consequences_of(tab: BrowserTab, day: Int) -> List<Text> {
  tab.type("Reply by", "{march(day)}")
  consequences(tab)
}

const safe_unless_yes = "Every backup is safe if everyone says no."

test "a backup whom a yes would lose isn't simply called safe" {
  play(() => {
    team = team_of([("Ada", 3, 2), ("Ben", 3, 4), ("Cleo", 5, 2)], openings: 2)
    person = if each(true, false) { team.rita } else { team.hana }
    expect consequences_of(team.plan_for("Ada", person), 26)
      == [safe_unless_yes, "If Ben accepts, you'd lose Cleo."]

    team.rita.send(team.offer("Ada", until: 2))
    headline = "Ben's reply date won't change who is kept if everyone says no"
    expect team.open(person).is_visible(headline)
    tab = team.plan_for("Ben", person)
    expect tab.texts(css("h1")) == [headline]
    for day in [5, 26] {
      expect consequences_of(tab, day) == [safe_unless_yes, "If Ada accepts, you'd lose Cleo."]
    }

    expect consequences_of(tab, 4) == [safe_unless_yes]

    team.rita.send(team.answer("Ada", :accepted))
    wait(3s)
    expect tab.texts(css("h1")) == ["Ben can have until Thu, Mar 4"]
    expect consequences_of(tab, 4) == ["Every backup is safe."]
  })
}

test "the warning supposes that the other offers and the next in line accept, and stops nothing" {
  play(() => {
    team = team_of(
      [("Ada", 3, 2), ("Bob", 3, 2), ("Ben", 3, 4), ("Cleo", 5, 2), ("Dan", 6, 2)],
      openings: 3,
    )
    team.rita.send(team.offer("Ada", until: 2))
    tab = team.plan_for("Bob", team.rita)
    expect consequences_of(tab, 3) == [safe_unless_yes]
    expect consequences_of(tab, 4) == [safe_unless_yes, "If Ada and Ben accept, you'd lose Dan."]
    expect consequences_of(tab, 10)
      == [safe_unless_yes, "If Ada and Ben accept, you'd lose Cleo and Dan."]

    tab.click("Save offer")
    expect team.finalist("Bob").stage == offered_until(10)
  })
}

// Ann and Bob each have until March 10. If one replied sooner, Cy would take that opening.
fn team_with_two_offers(dan_hears_by: Int) -> Team {
  team =
    team_of([("Ann", 3, 2), ("Bob", 3, 2), ("Cy", 12, 10), ("Dan", dan_hears_by, 2)], openings: 2)
  for name in ["Ann", "Bob"] { team.rita.send(team.offer(name, until: 10)) }
  team
}

fn card_paragraphs(team: Team) -> List<Text> { team.open(team.rita).texts(css(".step p")) }

test "a backup whom shortening both offers would keep isn't lost whatever the date" {
  play(() => {
    team = team_with_two_offers(dan_hears_by: 5)
    advice = "To keep Dan, you'd need an earlier reply to another offer."
    expect card_paragraphs(team) == [advice, advice]
    expect team.plan_for("Bob", team.hana).texts(css("hgroup p")) == [advice]

    team.rita.send(team.offer("Ann", until: 4))
    expect card_paragraphs(team) == [advice, "To keep Dan, you'd need a reply by Thu, Mar 4."]
    team.rita.send(team.offer("Bob", until: 4))
    expect verdicts(team.open(team.rita))[3] == "Safe, just in time"
  })
}

test "a backup whom no reply dates would keep is lost whatever the date" {
  play(() => {
    advice = "Dan would be lost whatever the date."
    expect card_paragraphs(team_with_two_offers(dan_hears_by: 1)) == [advice, advice]
  })
}

test "\"lost whatever the date\" doesn't suppose that a later offer is shortened" {
  play(() => {
    team = team_of([("Ada", 3, 2), ("Ben", 3, 10), ("Cy", 12, 10), ("Dan", 5, 2)], openings: 2)
    expect card_paragraphs(team) == ["Dan would be lost whatever the date."]

    team.rita.send(team.offer("Ada", until: 1))
    team.rita.send(team.offer("Ben", until: 3))
    tab = team.open(team.rita)
    expect names(tab)[3] == "Dan" and verdicts(tab)[3] == "Safe by 1 day"
  })
}

// ## Against what a yes really does

type UpToFour = Int where 1 <= it <= 4

fn names_lost(team: Team) -> List<Text> {
  forecast.names_lost(forecast.backups(team.shortlist().lineup, march(1), every_day()))
}

// The next to say yes is someone else who has a live offer, or else the next in line.
fn accept_another(team: Team, holder: Str) -> Text? {
  lineup = team.shortlist().lineup
  other = lineup.finalists.first_where(it => it.stage is :offered(_) and it.id != holder) else {
    if lineup.free_openings() == 0 { return none }
    next = try lineup.next_in_line()
    team.rita.send(team.offer(next.profile.name, until: 1))
    next
  }

  team.rita.send(team.answer(other.profile.name, :accepted))
  other.profile.name
}

test "the offer screen names just those who are lost once the other openings have been filled" (
  openings: UpToFour,
  needs: [(Small, UpToFour); 6],
  live_offers: List<Small>,
  holder_at: UpToFour,
  reply_by: Small,
) {
  set_time_limit(5m)
  play(() => {
    people = ["Ann", "Bob", "Cy", "Dan", "Eve", "Flo"]
    team = new_team(openings)
    for i, (hear_by, days) in needs { team.add(people[i], hear_by + i, days) }
    offered = min(live_offers.size, openings)
    for i in 0..offered { team.rita.send(team.offer(people[i], until: live_offers[i])) }

    holder = team.finalist(people[min(holder_at - 1, min(offered, openings - 1))])
    tab = team.plan_for(holder.profile.name, team.rita)
    said = consequences_of(tab, reply_by)
    tab.click(css("form button"))
    lost_already = names_lost(team)

    // Nobody is lost without a warning, even if only some of the others say yes.
    var accepted = List<Text>()
    while accept_another(team, holder.id) is some(name) {
      accepted.push(name)
      expect names_lost(team)
        .all(lost => said.any(it => it.cut_text("lose ").1?.contains(lost) == true))
    }

    newly_lost = names_lost(team).filter(it => not lost_already.has(it))
    verb = if accepted.size == 1 { "accepts" } else { "accept" }
    warning: Text = "If {locale.list(accepted)} {verb}, you'd lose {locale.list(newly_lost)}."
    expect said.filter(it => it.starts_with("If "))
      == if newly_lost.is_empty() { [] } else { [warning] }
    if lost_already.is_empty() {
      expect said[0] == if openings > 1 { safe_unless_yes } else { "Every backup is safe." }
    }
  })
}
