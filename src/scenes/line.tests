// The timeline and the ranking, through the page.
import test_tabs { BrowserTab, css }
import server/scenarios { becomes_true, wait }
import ../../share/calendars { Calendar, holiday }
import ../../share/lineup { Profile }
import ../finalists
import ../main { play }
import ../team { new_team, team_of, team_with_finalists }
import ./page { names, turns, verdicts }

with scenarios, test_tabs

fn columns_of(tab: BrowserTab, selector: Str) -> Text {
  style = tab.attribute(css(selector), "style") else ""
  style.replace("grid-column:", "").replace(";", "").trim()
}

test "each turn is drawn after the one before, with a flag at its deadline" {
  play(() => {
    team = team_with_finalists()
    team.rita.send(team.offer("Ada", until: 7))
    wait(24h)
    tab = team.open(team.rita)
    expect verdicts(tab) == ["Deciding", "Safe by 1 day", "Lost by 1 day"]
    expect turns(tab) == ["Mar 2 – Mar 7", "Mar 8 – Mar 11", "Mar 12 – Mar 13"]
    expect tab.texts(css(".timing"))
      == ["Needs 5 days", "Hear by Mar 9 · Needs 4 days", "Hear by Mar 11 · Needs 2 days"]

    // The first column is Tuesday, March 2, and a bar ends where its second column begins.
    expect tab.texts(css(".axis b")) == ["Today", "Mar 9"]
    expect tab.texts(css(".bar")) == ["6d", "4d", "2d"]
    expect columns_of(tab, ".is-offered .bar") == "1 / 7"
    expect columns_of(tab, ".is-safe .bar") == "7 / 11"
      and columns_of(tab, ".is-safe .deadline") == "8"
    expect columns_of(tab, ".is-lost .bar") == "11 / 13"
      and columns_of(tab, ".is-lost .deadline") == "10"
    expect tab.count(css(".day-off")) == 0
    expect tab.texts(css(".axis .day")).join(" ") == "2 3 4 5 6 7 8 9 10 11 12 13 14 15"
    expect tab.texts(css(".place")) == ["", "1", "2"]
  })
}

test "the timeline shades just our days off, and names the holidays that it covers" {
  play(() => {
    team = new_team()
    team.add("Ada", hear_by: 3, days: 2)
    sunday_to_thursday = Calendar {
      weekdays: [7, 1, 2, 3, 4],
      holidays: [1, 2, 15, 16].map(holiday),
    }

    _ = team.rita.send(team.setting(sunday_to_thursday))
    wait(24h)

    // The columns are March 2 to 15.
    tab = team.open(team.hana)
    shaded = List.filled_by(
      tab.count(css(".day-off")),
      i => columns_of(tab, ".day-off:nth-child({i + 1})"),
    )
    expect shaded == ["1", "4", "5", "11", "12", "14"]
    tab.resize(390, 800)
    expect tab.is_visible("Holidays: Day 2 (Tue, Mar 2) and Day 15 (Mon, Mar 15).")
  })
}

test "a reply or a deadline that falls today hasn't passed" {
  play(() => {
    team = team_of([("Ada", 1, 2), ("Ben", 2, 2), ("Cleo", 1, 2)])
    team.rita.send(team.offer("Ada", until: 2))
    wait(24h)
    tab = team.open(team.rita)
    expect verdicts(tab) == ["Deciding", "Lost by 1 day", "Lost by 4 days"]
    expect tab.count(css(".deadline")) == 2 and tab.count(css(".deadline.passed")) == 1
  })
}

test "a deadline that's beyond the timeline is written out in place of its flag" {
  play(() => {
    team = team_of([("Ada", 3, 5), ("Ben", 31, 4)])
    tab = team.open(team.rita)
    expect verdicts(tab) == ["Safe by 2 days", "Safe by 25 days"]

    // Ada's is a flag, which has no text.
    expect tab.texts(css(".deadline")) == ["", "Deadline Mar 31 →"]
  })
}

test "a screen that's left open overnight shows what the delay has cost" {
  play(() => {
    team = team_with_finalists()
    wait(38h + 59m)
    tab = team.open(team.hana)
    expect verdicts(tab) == ["Safe by 1 day", "Safe by 2 days", "Safe, just in time"]
    wait(2m)
    expect verdicts(tab) == ["Safe, just in time", "Safe by 1 day", "Lost by 1 day"]
  })
}

test "a manager's new order shows at once, and reaches the recruiter's screen" {
  play(() => {
    team = team_with_finalists()
    (hana, rita) = (team.open(team.hana), team.open(team.rita))
    hana.set_network(:late_request(2s))
    hana.focus(css(".timeline li:last-child > button"))
    for key in ["space", "arrowup", "space"] { hana.press(key) }
    expect names(hana) == ["Ada", "Cleo", "Ben"] and team.order() == "Ada Ben Cleo"
    expect becomes_true(
      10s,
      () => verdicts(rita) == ["Safe by 2 days", "Safe by 5 days", "Safe by 1 day"],
    )
    expect rita.count(css(".timeline li > button")) == 0
  })
}

test "nobody is shown as safe behind a finalist who has no dates" {
  play(() => {
    team = new_team()
    expect team.open(team.hana).has_text(css(".empty"), "Add the finalists")
    team.hana.send(Server.finalists.add(team.id, Profile { name: "Ada" }, none))
    team.add("Ben", hear_by: 300, days: 2)
    expect verdicts(team.open(team.hana)) == ["Can't tell yet", "Can't tell yet"]
  })
}

test "a closed shortlist has no forecast, and nothing to press" {
  play(() => {
    team = team_with_finalists()
    team.rita.send(team.closing())
    tab = team.open(team.hana)
    expect verdicts(tab) == ["Not needed", "Not needed", "Not needed"]
    expect tab.count(css("main :is(button, a, .bar)")) == 0
    expect team.rita.send(team.offer("Ada", until: 5)) fails e and e.message.contains("closed")
  })
}
