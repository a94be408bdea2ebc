// Undoing a mistaken answer, through the page.
import test_tabs { BrowserTab, css }
import server/scenarios { kill, start, wait }
import ../../share/lineup { Outcome }
import ../main { play }
import ../team { Team, team_of }
import ./page { click_each, headlines, history_entries, verdicts }

with scenarios, test_tabs

fn team_of_three() -> Team { team_of([("Ada", 9, 4), ("Ben", 3, 5), ("Cleo", 11, 2)]) }

// Ada has had an offer until March 5, and then these outcomes.
fn team_after(outcomes: [Outcome]) -> Team {
  team = team_of_three()
  team.rita.send(team.offer("Ada", until: 5))
  for outcome in outcomes { team.rita.send(team.answer("Ada", outcome)) }
  team
}

fn undo(tab: BrowserTab, name: Str, question: Str, brings_back: Str) {
  click_each(tab, ["More for {name}", "Undo"])
  expect tab.is_visible(question) and tab.is_visible("This brings back {brings_back}.")
  tab.click("Yes")
}

test "an offer comes back with its dates, though it's overdue and someone is now ahead" {
  play(() => {
    team = team_of_three()
    team.rita.send(team.answer("Ada", :gone))
    team.rita.send(team.offer("Ben", until: 5))
    team.rita.send(team.answer("Ben", :declined))
    team.rita.send(team.answer("Ada", :back_in_line))
    wait(144h)

    tab = team.open(team.raj)
    undo(tab, "Ben", "Undo Ben's refusal?", "their offer of Mar 1, with a reply by Mar 5")
    expect tab.is_visible("Offered Mar 1") and headlines(tab) == ["Ben's reply was due Fri, Mar 5"]
    expect verdicts(tab) == ["Reply overdue", "Safe by 2 days", "Safe, just in time"]
    expect team.raj.send(team.offer("Ada", until: 9)) fails e
      and e.message.contains("Every opening")
    expect history_entries(tab)[..3] == [
      "Raj undid Ben's refusal, which brought back their offer of Mar 1, with a reply by Mar 5.",
      "Rita put Ada back in line.",
      "Rita logged that Ben declined.",
    ]
  })
}

test "two answers are undone in turn after a restart, and not by the hiring manager" {
  play(() => {
    team = team_after([:accepted, :gone])
    kill()
    start([])
    hana = team.open(team.hana)
    hana.click("More for Ada")
    expect hana.texts(css("[role=menuitem]")) == ["Edit name or note"]

    rita = team.open(team.rita)
    undo(rita, "Ada", "Undo marking Ada as gone?", "their acceptance")
    expect headlines(rita) == ["Ada said yes"]
    undo(rita, "Ada", "Undo Ada's acceptance?", "their offer of Mar 1, with a reply by Mar 5")
    expect headlines(rita) == ["Ada has until Fri, Mar 5"]
  })
}

test "someone who was marked as gone gets their place back, though no opening is free" {
  play(() => {
    team = team_after([])
    team.rita.send(team.answer("Cleo", :gone))
    tab = team.open(team.rita)
    undo(tab, "Cleo", "Undo marking Cleo as gone?", "their place in line")
    expect verdicts(tab) == ["Deciding", "Lost by 3 days", "Safe, just in time"]
  })
}

test "a recruiter is told if an undo needs an opening and none is free" {
  play(() => {
    team = team_after([:declined])
    team.rita.send(team.offer("Ben", until: 5))
    tab = team.open(team.rita)
    click_each(tab, ["More for Ada", "Undo", "Yes"])
    expect tab.has_text(css("body"), "Ada would need an opening, and every opening already has")
    expect headlines(tab) == ["Ben has until Fri, Mar 5"]
  })
}

test "an answer that's logged while Undo is asking isn't undone in place of the one asked about" {
  play(() => {
    team = team_after([:accepted])
    tab = team.open(team.rita)
    click_each(tab, ["More for Ada", "Undo"])
    team.raj.send(team.answer("Ada", :gone))
    wait(each(0s, 5s))  // The page may or may not have heard.
    tab.click("Yes")
    expect team.finalist("Ada").stage is :gone and tab.has_text(css("body"), "has changed")
  })
}

test "putting someone back in line says that they'll have no offer, and leaves nothing to undo" {
  play(() => {
    team = team_after([:declined])
    tab = team.open(team.rita)
    click_each(tab, ["More for Ada", "Put back in line"])
    expect tab.is_visible("They will have no offer, and nothing will be left to undo.")
    click_each(tab, ["Yes", "More for Ada"])
    expect tab.is_visible("Mark as gone elsewhere") and not tab.is_visible("Undo")
  })
}
