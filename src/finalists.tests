import server/scenarios
import ../share/lineup { timing }
import ./main { play }
import ./team { new_team, team_with_an_offer, team_with_finalists }
import ./shortlists

with scenarios

test "a manager adds a finalist, but only a recruiter gives them dates" {
  play(() => {
    (team, ada) = (new_team(), Profile { name: "Ada" })
    refusal = "Only a recruiter can record a finalist's dates."
    expect team.hana.send(Server.finalists.add(team.id, ada, timing(9, 3))) fails e
      and e.message == refusal

    team.hana.send(Server.finalists.add(team.id, ada, none))
    dating = team.dating("Ada", timing(9, 3))
    expect team.hana.send(dating) fails e and e.message == refusal
    _ = team.rita.send(dating)
    expect team.finalist("Ada").timing == timing(9, 3)
  })
}

test "a finalist isn't added if their deadline has passed" {
  play(() => {
    team = new_team()
    expect team.add("Ada", hear_by: 0, days: 3) fails e and e.message.contains("already passed")
    expect team.order() == ""
  })
}

test "a recruiter whose screen is behind doesn't overwrite newer dates" {
  play(() => {
    team = team_with_finalists()
    late = team.dating("Ben", timing(20, 3))
    _ = team.rita.send(team.dating("Ben", timing(3, 3)))
    expect team.raj.send(late) fails e and e.code == "changed_elsewhere"
  })
}

test "only the hiring manager ranks the finalists" {
  play(() => {
    team = team_with_finalists()
    moving = Server.finalists.move(team.id, team.finalist("Cleo").id, team.finalist("Ada").id)
    expect team.rita.send(moving) fails e
      and e.message == "Only this shortlist's hiring manager can rank its finalists."

    team.hana.send(moving)
    expect team.order() == "Cleo Ada Ben"
  })
}

test "a finalist who has been edited isn't removed unseen" {
  play(() => {
    team = team_with_finalists()
    ben = team.finalist("Ben")
    praise = Edit.of(ben.profile, Profile { name: "Ben", note: "Glowing references" })
    _ = team.hana.send(Server.finalists.describe(team.id, ben.id, praise))
    expect team.rita.send(Server.finalists.remove(team.id, Seen.of(ben))) fails e
      and e.code == "changed_elsewhere"

    team.rita.send(Server.finalists.remove(team.id, Seen.of(team.finalist("Ben"))))
    expect team.order() == "Ada Cleo"
  })
}

test "a closed shortlist takes no finalists until it's reopened" {
  play(() => {
    team = new_team()
    team.rita.send(team.closing())
    expect team.add("Ada", hear_by: 9, days: 3) fails e and e.message.contains("has been closed")
    team.rita.send(Server.shortlists.reopen(team.id))
    team.add("Ada", hear_by: 9, days: 3)
  })
}

test "a manager can edit the note on someone who has accepted, but only a recruiter renames them" {
  play(() => {
    team = team_with_an_offer()
    team.rita.send(team.answer("Ada", :accepted))
    before = team.shortlist()
    expect team.hana.send(team.describing("Ada", Profile { name: "Zed", note: "Hired" })) fails e
      and e.kind is :forbidden
    expect team.shortlist() == before

    _ = team.hana.send(team.describing("Ada", Profile { name: "Ada", note: "Hired" }))
    expect team.finalist("Ada").profile.note == "Hired"
    _ = team.rita.send(team.describing("Ada", Profile { name: "Zed" }))
    expect team.finalist("Zed").stage is :accepted
  })
}
