import server/scenarios
import ./finalists
import ./main { play }
import ./team { Team, team_with_finalists }

// Adds that many entries to the history, by sending each finalist to the back in turn.
pub fn shuffle(team: Team, moves: Int) {
  line = team.shortlist().lineup.finalists
  for i in 0..moves {
    team.hana.send(Server.finalists.move(team.id, line[i % line.size].id, none))
  }
}

test "a shortlist's screen loads no more as its history grows" with scenarios {
  set_time_limit(2m)
  play(() => {
    team = team_with_finalists()
    shuffle(team, moves: 105)
    earlier = team.rita.send(Server.history.list(team.id))
    shuffle(team, moves: 3)
    later = team.rita.send(Server.history.list(team.id))
    expect later.size == earlier.size and later[3] == earlier[0]
  })
}
