import server/scenarios
import ./finalists
import ./main { play }
import ./team { Team, team_with_finalists }
import ./shortlists

// Adds that many entries to the history, by sending each finalist to the back in turn.
pub fn shuffle(team: Team, moves: Int) {
  line = team.shortlist().lineup.finalists
  for i in 0..moves {
    team.hana.send(Server.finalists.move(team.id, line[i % line.size].id, none))
  }
}

test "a shortlist's screen loads no more as its history grows" with scenarios {
  set_time_limit(2m)
  play(() => {
    team = team_with_finalists()
    shuffle(team, moves: 105)
    earlier = team.rita.send(Server.history.list(team.id))
    shuffle(team, moves: 3)
    later = team.rita.send(Server.history.list(team.id))
    expect later.size == earlier.size and later[3] == earlier[0]
  })
}

// The busiest real search fits: 20 changes to each of 30 finalists are 600, and reversing their
// line three times, a place at a time, is 1,305 more.
test "a hiring manager can't fill the server, nor stop a recruiter by trying" with scenarios {
  set_time_limit(5m)
  play(() => {
    team = team_with_finalists()
    shuffle(team, moves: 1996)
    one_more = Server.finalists.move(team.id, team.finalist("Ben").id, none)
    expect team.hana.send(one_more) fails e and e.message.contains("2,000 changes")

    expect team.hana.send(Server.shortlists.one(team.id)).id == team.id
    team.rita.send(team.offer("Ben", until: 5))
    team.rita.send(team.answer("Ben", :accepted))
  })
}
