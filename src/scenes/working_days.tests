// Reading and changing the calendar, through the page.
import test_tabs { BrowserTab, css }
import server/rules
import server/saved_state
import server/scenarios { wait }
import server/store
import ../../share/calendars { Calendar, long_named, monday_to_friday }
import ../../share/lineup { march }
import ../calendar
import ../main { play, scene_settings }
import ../state
import ../team { new_team, team_with_an_offer }
import ./page { cards, click_each, history_entries, turns, verdicts }

with scenarios, test_tabs

const nobody = "Nobody would be newly lost on any open shortlist, and nobody would be won back."

// `day` is a day in March.
fn add_holiday(tab: BrowserTab, day: Int, name: Text? = none) {
  tab.click("Add holiday")
  tab.type("Date", "{march(day)}")
  tab.type("Name", name else "Day {day}")
  tab.click("Add to the list")
}

fn review(tab: BrowserTab) -> List<Text> {
  tab.click("Review and save")
  tab.texts(css("dialog strong, dialog p"))
}

// Gives the other pages time to follow.
fn save(tab: BrowserTab) {
  tab.click("Save")
  wait(3s)
}

test "a recruiter is prompted to set the calendar, sees that it would lose Cleo, and saves it" {
  play(() => {
    team = team_with_an_offer()
    (hana, rita) = (team.open(team.hana), team.rita.open_tab("/"))
    expect verdicts(hana) == ["Deciding", "Safe by 3 days", "Safe by 1 day"]
    click_each(rita, ["Set your working days", "Saturday", "Sunday"])
    expect review(rita) == ["Designer", "Cleo would be lost."]
    expect team.rita.send(Server.calendar.saved()) is none

    save(rita)
    expect verdicts(hana) == ["Deciding", "Safe by 1 day", "Lost by 1 day"]
    expect turns(hana) == ["Mar 1 – Mar 5", "Mar 8 – Mar 11", "Mar 12 – Mar 13"]
    expect cards(hana)
      == ["Ada has until Fri, Mar 5", "To keep Cleo, you'd need a reply by Thu, Mar 4."]
    expect history_entries(hana)[..2] == [
      "Rita changed the working days, which meant that Cleo would be lost.",
      "Rita made an offer to Ada, with a reply by Mar 5.",
    ]

    rita.click("Shortlists")
    expect rita.is_visible("1 lost") and not rita.is_visible("Set your working days")
  })
}

test "holidays delay a turn in working days, and removing one wins a backup back" {
  play(() => {
    team = new_team()
    team.work_monday_to_friday()
    team.add("Ada", hear_by: 3, days: 3)
    team.add("Ben", hear_by: 9, days: 4, kind: :working)
    team.add("Cleo", hear_by: 14, days: 2)
    team.rita.send(team.offer("Ada", until: 3))
    (hana, rita) = (team.open(team.hana), team.rita.open_tab("/working-days"))
    expect turns(hana)[1..] == ["Mar 4 – Mar 9", "Mar 10 – Mar 11"]
    expect verdicts(hana)[1..] == ["Safe by 3 working days", "Safe by 2 working days"]
    expect hana.texts(css(".bar")) == ["3d", "4wd", "2d"]
    expect hana.has_text(css(".step p"), "It could run until Sun, Mar 7")

    for day in [9, 8] { add_holiday(rita, day) }
    expect review(rita) == [nobody]
    save(rita)
    expect turns(hana)[1..] == ["Mar 4 – Mar 11", "Mar 12 – Mar 13"]
    expect verdicts(hana)[1..] == ["Safe by 1 working day", "Safe, just in time"]
    expect hana.is_visible("Any later, and you'd lose Cleo.")
    expect not hana.has_text(css(".history"), "changed the working days")

    add_holiday(rita, 12)
    expect review(rita) == ["Designer", "Cleo would be lost."]
    save(rita)
    expect verdicts(hana)[2] == "Lost by 1 day"

    rita.click("Remove Day 12, Fri, Mar 12, 2027")
    expect rita.is_visible("Your changes haven't been saved yet.")
    expect review(rita) == ["Designer", "Cleo would no longer be lost."]
    save(rita)
    expect team.calendar() == monday_to_friday([8, 9])
    expect not rita.is_visible("Your changes haven't been saved yet.")
  })
}

test "saving all seven days ends the prompt, which a hiring manager never gets" {
  play(() => {
    team = new_team()
    expect not team.hana.open_tab("/").is_visible("Set your working days")
    tab = team.rita.open_tab("/")
    click_each(tab, ["Set your working days", "Review and save", "Save", "Shortlists"])
    expect not tab.is_visible("Set your working days")
  })
}

test "a hiring manager reads the holidays in order, with their years, and has nothing to press" {
  play(() => {
    team = new_team()
    tab = team.hana.open_tab("/")
    tab.click("Working days")
    expect tab.is_visible("There are no holidays.")
    team.work_monday_to_friday([367, 8])
    wait(3s)
    expect tab.is_visible("We work on Monday, Tuesday, Wednesday, Thursday, and Friday.")
    expect tab.texts(css(".holidays small")) == ["Mon, Mar 8, 2027", "Wed, Mar 1, 2028"]
    expect tab.count(css("main :is(button, input)")) == 0
  })
}

test "a recruiter is told why a holiday can't be added, or that a weekday is needed" {
  set_time_limit(2m)
  play(() => {
    team = new_team()
    team.work_monday_to_friday(List.filled_by(199, i => 8 + i))
    tab = team.rita.open_tab("/working-days")
    for (day, reason) in [(0, "already passed"), (732, "730 days ahead"), (8, "already listed")] {
      add_holiday(tab, day)
      expect tab.has_text(css("dialog"), reason)
      tab.click("Cancel")
    }

    for day in [731, 1] { add_holiday(tab, day) }
    expect tab.has_text(css("dialog"), "more than 200 holidays")
      and tab.count(css(".holidays li")) == 200
    click_each(tab, ["Cancel", "Monday", "Tuesday", "Wednesday", "Thursday", "Friday"])
    expect review(tab).is_empty() and tab.has_text(css("form"), "Choose at least one weekday.")
  })
}

test "a holiday that another recruiter adds meanwhile isn't lost, and stops the first Save" {
  play(() => {
    team = new_team()
    team.work_monday_to_friday()
    tab = team.raj.open_tab("/working-days")
    add_holiday(tab, 9)
    expect review(tab) == [nobody]
    team.work_monday_to_friday([8])
    wait(each(0s, 5s))  // The page may or may not have heard.
    save(tab)
    expect team.calendar() == monday_to_friday([8]) and tab.has_text(css("form"), "changed")
    click_each(tab, ["Review and save", "Save"])
    expect team.calendar() == monday_to_friday([8, 9])
  })
}

test "a recruiter who has changed nothing isn't told that they saved another's calendar" {
  play(() => {
    team = new_team()
    tab = team.raj.open_tab("/working-days")
    expect review(tab) == [nobody]
    team.work_monday_to_friday()
    wait(5s)
    tab.click("Save")
    expect tab.has_text(css("form"), "Nothing was saved")
  })
}

// Stands in for a release that had no limit on a holiday's name.
type EarlierState { calendars: store.Table<Int, Calendar> = store.Table() }

EarlierState is store.Tables

EarlierState is saved_state.Stored {
  keeps_members = true

  fn rules(_before: EarlierState, _after: EarlierState, edit _tx: saved_state.Tx) {}
}

fn save_a_long_name() {
  earlier = saved_state.Database<EarlierState>.new()
  with saved_state.Store = earlier.open(state.store_options) {
    saved = Calendar { ..monday_to_friday(), holidays: [long_named(8, 100)] }
    earlier.change(rules.no_caller(), (db, _) => db.calendars.put(state.our_calendar, saved))
  }
}

fn upgraded_server() -> u8 {
  save_a_long_name() catch e { panic("couldn't save the earlier calendar: {e}") }
  main.main()
}

test "a name of 100 that was saved earlier stays, and a new holiday's can have 80 but not 81" {
  scenarios.run(upgraded_server, settings: scene_settings().map(it => it[..]), () => {
    team = new_team()
    tab = team.rita.open_tab("/working-days")
    expect tab.has_text(css(".holidays"), long_named(8, 100).name)
    add_holiday(tab, 9, name: long_named(9, 81).name)
    expect tab.has_text(css("dialog"), "Keep a new holiday's name to 80 characters.")

    tab.type("Name", long_named(9, 80).name)
    click_each(tab, ["Add to the list", "Review and save", "Save"])
    expect team.calendar().holidays == [long_named(8, 100), long_named(9, 80)]
  })
}
