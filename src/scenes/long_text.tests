// What people have typed is shown whole, however long it is.
import test_tabs { css }
import server/scenarios
import ../../share/calendars { Calendar, Holiday }
import ../../share/lineup { Profile, march }
import ../account { signed_in }
import ../people { invited }
import ../main { play }
import ../team { new_team, team_with_finalists }

with scenarios, test_tabs

const visa_note = "Agreed 92k plus relocation. Starts on March 15, but only if the visa has come by then. Call her, do not email."

test "a settled finalist's name and note can be read to the end, open or closed, on a phone too" {
  set_time_limit(2m)
  play(() => {
    team = team_with_finalists()
    profile = each(
      Profile { name: "Ada", note: visa_note },
      Profile {
        name: "Ada Byron ".repeat(7) + "King-Noels",
        note: "Call her. ".repeat(29) + "Not email.",
      },
      Profile { name: "W".repeat(80), note: "W".repeat(300) },
    )

    team.rita.send(team.offer("Ada", until: 5))
    team.rita.send(team.answer("Ada", :accepted))
    _ = team.rita.send(team.describing("Ada", profile))
    if each(true, false) { team.rita.send(team.closing()) }
    tab = team.open(team.hana)
    for width in [1280, 320] {
      tab.resize(width, 800)
      expect tab.texts(css(".settled small")) == [profile.note]
      expect not tab.overflows_horizontally(
        css(".settled, .settled li, .settled div, .settled small")
      )
      expect not tab.overflows_horizontally(css("html"))
    }
  })
}

// As long as a name, a title or a holiday can be, with nowhere to break the line.
fn longest(letter: Str) -> Text { letter.repeat(80) }

test "no screen cuts off or spills the longest text that can be typed" {
  set_time_limit(2m)
  play(() => {
    team = new_team().another(longest("T"), openings: 2)
    _ = invited("p".repeat(50))
    names = ["A", "B", "C", "D", "E"].map(longest)
    for name in names {
      team.add(name, hear_by: 3, days: 3)
      _ = team.rita.send(team.describing(name, Profile { name, note: "n".repeat(300) }))
    }

    team.rita.send(team.offer(names[0], until: 2))
    team.rita.send(team.answer(names[4], :gone))
    team.another(longest("U")).add(names[1], hear_by: 3, days: 3)
    holiday = Holiday { date: march(9), name: longest("H") }
    _ = team.rita.send(team.setting(Calendar { weekdays: [1, 2, 3, 4, 5], holidays: [holiday] }))

    tab = signed_in("admin").open_tab("/")
    shortlist: Text = "/shortlists/{team.id}"
    offer: Text = "{shortlist}/offer/{team.finalist(names[1]).id}?reply_by={march(20)}"
    for address in ["/", shortlist, offer, "/working-days", "/people"] {
      tab.visit(address)
      for width in [1280, 320] {
        tab.resize(width, 800)
        expect not tab.overflows_horizontally(
          css("html, main :is(h1, h2, p, small, strong, a, li)")
        )
      }
    }
  })
}
