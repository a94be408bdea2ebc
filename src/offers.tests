import calls { Edit }
import tasks
import server/scenarios { kill, start, wait }
import ../share/lineup { march, offered_until, timing }
import ./finalists
import ./main { play }
import ./shortlists { Job }
import ./team { Team, team_with_an_offer, team_with_finalists }

with scenarios

test "an offer is saved with the backups that it stood to lose, and outlasts a restart" {
  play(() => {
    team = team_with_finalists()
    team.rita.send(team.offer("Ada", until: 7))
    kill()
    start([])
    expect team.finalist("Ada").stage == offered_until(7)
    expect team.hana.send(Server.history.list(team.id))[0].event
      == :offered(OfferSummary { name: "Ada", reply_by: march(7), lost: ["Cleo"] })
  })
}

test "a hiring manager can't log an offer or an answer" {
  play(() => {
    (team, refusal) = (team_with_finalists(), "Only a recruiter can log offers and answers.")
    expect team.hana.send(team.offer("Ada", until: 6)) fails e and e.message == refusal
    team.rita.send(team.offer("Ada", until: 6))
    expect team.hana.send(team.answer("Ada", :accepted)) fails e and e.message == refusal
  })
}

test "the next offer waits until an opening is free" {
  play(() => {
    (team, refusal) = (team_with_finalists(), "Every opening already has a live or accepted offer.")
    team.rita.send(team.offer("Ada", until: 6))
    expect team.raj.send(team.offer("Ben", until: 6)) fails e and e.message == refusal
    team.rita.send(team.answer("Ada", :accepted))
    expect team.raj.send(team.offer("Ben", until: 6)) fails e and e.message == refusal
    team.rita.send(team.answer("Ada", :gone))
    team.raj.send(team.offer("Ben", until: 6))
  })
}

test "of two recruiters who offer the last opening at once, just one succeeds" {
  play(() => {
    team = team_with_finalists()
    (recruiters, sent) =
      ([copy team.rita, copy team.raj], [team.offer("Ada", until: 5), team.offer("Ada", until: 6)])
    simulate(only: [], () => {
      saved = tasks.map_index(2, i => recruiters[i].post_call(sent[i]).status() == 200)
      expect saved[0] != saved[1]
      expect team.finalist("Ada").stage == offered_until(if saved[0] { 5 } else { 6 })
    })
  })
}

test "if one recruiter offers the second opening as another removes it, just one succeeds" {
  play(() => {
    team = team_with_finalists(openings: 2)
    team.rita.send(team.offer("Ada", until: 6))
    job = team.shortlist().job
    lowering = Server.shortlists.edit_job(team.id, Edit.of(job, Job { ..job, openings: 1 }))
    offering = team.offer("Ben", until: 6)
    simulate(only: [], () => {
      replies = tasks.map_index(2, i => if i == 0 {
        team.rita.post_call(offering)
      } else {
        team.raj.post_call(lowering)
      })

      expect replies.count(reply => reply.status() == 200) == 1
      expect team.shortlist().lineup.free_openings() == 0
    })
  })
}

test "an offer isn't saved if the line, its dates or the day has changed since its preview" {
  play(() => {
    team = team_with_finalists()
    (previewed, ben) = (team.offer("Ada", until: 6), team.finalist("Ben"))
    match each(0..5) {
      0 => team.hana.send(Server.finalists.move(team.id, ben.id, none))
      1 => _ = team.raj.send(team.dating("Ben", timing(2, 4)))
      2 => team.raj.send(team.answer("Ben", :gone))
      3 => team.add("Dev", hear_by: 4, days: 1)
      else => wait(15h)
    }

    expect team.rita.send(previewed) fails e and e.message == out_of_date
    expect team.finalist("Ada").stage is :waiting
    team.rita.send(team.offer("Ada", until: 6))
  })
}

test "a late answer doesn't overwrite the one that was logged first" {
  play(() => {
    team = team_with_finalists()
    team.rita.send(team.offer("Ada", until: 6))
    late = team.answer("Ada", :withdrawn)
    team.rita.send(team.answer("Ada", :accepted))
    expect team.raj.send(late) fails e and e.code == "changed_elsewhere"
  })
}

test "a shortlist can't be closed while an offer is live" {
  play(() => {
    team = team_with_finalists()
    team.rita.send(team.offer("Ada", until: 6))
    expect team.raj.send(team.closing()) fails e
      and e.message == "Ada has a live offer. Log their answer or withdraw it first."
  })
}

test "an offer is saved once, even if the server crashes or its disk fails" {
  set_time_limit(2m)
  play(() => {
    team = team_with_finalists()
    (same_call, offering) =
      (team.rita.with_header("idempotency-key", "k1"), team.offer("Ada", until: 6))
    _ = simulate(() => same_call.post_call(offering))
    same_call.send(offering)
    expect team.rita.send(Server.history.list(team.id))
        .count(it => it.event is :offered(_) | :reply_date_moved(_))
      == 1
  })
}

// ## Undoing an answer

fn team_after_adas_refusal() -> Team {
  team = team_with_an_offer()
  team.rita.send(team.answer("Ada", :declined))
  team
}

test "a refusal can't be undone while someone else has its opening" {
  play(() => {
    team = team_after_adas_refusal()
    team.raj.send(team.offer("Ben", until: 6))
    (before, entries) = (team.shortlist(), team.rita.send(Server.history.list(team.id)))
    expect team.rita.send(team.undoing("Ada")) fails e
      and e.message.contains("would need an opening")
    expect team.shortlist() == before and team.rita.send(Server.history.list(team.id)) == entries

    team.raj.send(team.answer("Ben", :withdrawn))
    team.rita.send(team.undoing("Ada"))
    expect team.finalist("Ada").stage == offered_until(5)
    expect team.rita.send(Server.history.list(team.id))[0].event
      == :undone("Ada", :declined, offered_until(5))
  })
}

test "if one recruiter undoes a refusal as another offers its opening, just one succeeds" {
  play(() => {
    team = team_after_adas_refusal()
    recruiters = [copy team.rita, copy team.raj]
    sent = [team.undoing("Ada"), team.offer("Ben", until: 6)]
    simulate(only: [], () => {
      saved = tasks.map_index(2, i => recruiters[i].post_call(sent[i]).status() == 200)
      expect saved[0] != saved[1]
      expect team.finalist("Ada").stage == if saved[0] { offered_until(5) } else { :declined }
      expect team.finalist("Ben").stage == if saved[1] { offered_until(6) } else { :waiting }
    })
  })
}

test "of two recruiters who undo the same answer at once, the second doesn't undo the one before" {
  play(() => {
    team = team_with_an_offer()
    for outcome in [Outcome.accepted, :gone] { team.rita.send(team.answer("Ada", outcome)) }
    (recruiters, undoing) = ([copy team.rita, copy team.raj], team.undoing("Ada"))
    simulate(only: [], () => {
      saved = tasks.map_index(2, i => recruiters[i].post_call(undoing).status() == 200)
      expect saved[0] != saved[1] and team.finalist("Ada").stage is :accepted
    })
  })
}

test "an undo is refused if it would bring back a different offer than the one shown" {
  play(() => {
    team = team_after_adas_refusal()
    late = team.undoing("Ada")
    team.raj.send(team.answer("Ada", :back_in_line))
    team.raj.send(team.offer("Ada", until: 9))
    team.raj.send(team.answer("Ada", :declined))
    expect team.rita.send(late) fails e and e.code == "changed_elsewhere"
  })
}

test "an undo is refused to a hiring manager, and on a closed shortlist" {
  play(() => {
    team = team_after_adas_refusal()
    expect team.hana.send(team.undoing("Ada")) fails e and e.kind is :forbidden
    team.raj.send(team.closing())
    expect team.rita.send(team.undoing("Ada")) fails e and e.message.contains("has been closed")
    team.raj.send(Server.shortlists.reopen(team.id))
    team.rita.send(team.undoing("Ada"))
  })
}
