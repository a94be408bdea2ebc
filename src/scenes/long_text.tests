// What people have typed is shown whole, however long it is.
import test_tabs { BrowserTab, css }
import server/scenarios
import ../../share/lineup { Profile }
import ../main { play }
import ../team { team_with_finalists }

with scenarios, test_tabs

const visa_note = "Agreed 92k plus relocation. Starts on March 15, but only if the visa has come by then. Call her, do not email."

test "a settled finalist's name and note can be read to the end, open or closed, on a phone too" {
  set_time_limit(2m)
  play(() => {
    team = team_with_finalists()
    profile = each(
      Profile { name: "Ada", note: visa_note },
      Profile {
        name: "Ada Byron ".repeat(7) + "King-Noels",
        note: "Call her. ".repeat(29) + "Not email.",
      },
      Profile { name: "W".repeat(80), note: "W".repeat(300) },
    )

    team.rita.send(team.offer("Ada", until: 5))
    team.rita.send(team.answer("Ada", :accepted))
    _ = team.rita.send(team.describing("Ada", profile))
    if each(true, false) { team.rita.send(team.closing()) }
    tab = team.open(team.hana)
    for width in [1280, 320] {
      tab.resize(width, 800)
      expect tab.texts(css(".settled small")) == [profile.note]
      expect not tab.overflows_horizontally(
        css(".settled, .settled li, .settled div, .settled small")
      )
      expect not tab.overflows_horizontally(css("html"))
    }
  })
}
