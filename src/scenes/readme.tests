// Follows README.md's example, from signing in to a saved offer.
import locale
import messages
import test_tabs { BrowserTab, css, open_tab }
import time { Date }
import server/scenarios { wait }
import ../../share/lineup { march }
import ../account { sign_in_by_form }
import ../main { play }
import ./page { cards, click_each, consequences, verdicts }

with scenarios, test_tabs
with Intl = messages.English {}

// As in "Sat, Mar 6".
fn written(date: Date) -> Text {
  "{locale.date(date, :short_weekday)}, {locale.date(date, :month_and_day)}"
}

fn start_designer(tab: BrowserTab) {
  tab.click("New shortlist")
  tab.type("Job title", "Designer")
  admin_id = tab.attribute(css("option", text: "Admin (admin@example.com)"), "value")
  tab.type("Who ranks the finalists", admin_id else panic("the admin is listed"))
  tab.click("Start shortlist")
}

test "README.md's example runs as shown on each day of the week, and over a new year" {
  set_time_limit(2m)
  play(() => {
    today = each(1, 2, 3, 4, 5, 6, 7, 303)  // Day 303 of March is December 28.
    wait(24h * (today - 1))
    tab = open_tab("/")
    sign_in_by_form(tab, "admin", "a-password")
    start_designer(tab)
    for (name, days_ahead, days) in [("Ada", 2, 5), ("Ben", 8, 4), ("Cleo", 10, 2)] {
      tab.click("Add finalist")
      tab.type("Name", name)
      tab.type("Must hear back by", "{march(today + days_ahead)}")
      tab.type("Days to decide", "{days}")
      tab.click("Add to the line")
    }

    (last_safe, too_late) = (written(march(today + 5)), written(march(today + 6)))
    expect verdicts(tab) == ["Safe by 2 days", "Safe by 3 days", "Safe by 1 day"]
    expect cards(tab) == [
      "Ada can have until {last_safe}",
      "That's 6 days, and they need 5. Any later, and you'd lose Cleo.",
    ]

    tab.click("Plan the offer")
    expect tab.value("Reply by") == "{march(today + 4)}"
    expect consequences(tab) == ["Every backup is safe."]
    tab.click("{too_late}: 1 lost")
    expect consequences(tab) == ["You'd lose Cleo."]

    click_each(tab, ["{last_safe}: all safe", "Save offer"])
    expect cards(tab)[0] == "Ada has until {last_safe}"
    expect verdicts(tab) == ["Deciding", "Safe by 2 days", "Safe, just in time"]
  })
}
