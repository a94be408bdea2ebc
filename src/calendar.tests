import server/scenarios { kill, start }
import ../share/lineup { march }
import ./main { play }
import ./team { new_team }

test "today is the date in the server's zone, for the page and for offers alike" with scenarios {
  play(() => {
    team = new_team()

    // At 09:00 UTC on March 1, it's still February 28 in Hawaii.
    kill()
    start(["TZ=HST10"])
    expect team.rita.send(Server.calendar.today()) == march(0)
    team.add("Ada", hear_by: 0, days: 1)
    team.rita.send(team.offer("Ada", until: 0))
  })
}
