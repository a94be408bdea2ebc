import calls { Edit }
import server/scenarios { anonymous }
import ../share/lineup { Lineup, Profile, finalist, lineup_of, march, offered_until }
import ./main { play }
import ./people { invited }
import ./shortlists { Job }
import ./state { Shortlist }
import ./team { team_with_finalists }

// A shortlist whose id is its title.
fn job(title: Str, finalists: List<Finalist>, is_closed: Bool = false) -> Opened {
  shortlist = Shortlist { title, lineup: lineup_of(finalists, openings: 20), is_closed }
  Opened { id: title, manager_id: "hana", shortlist }
}

fn bens_hints(others: [Opened]) -> List<Hint> {
  hints_for(job("Designer", [finalist("Ben")]), others)
}

test "acceptances come first, then offers, then places in line, each by title" {
  stages = [("Writer", Stage.accepted), ("Nurse", offered_until(2)), ("chef", offered_until(9))]
  in_line = ["Level 10", " Tutor", "Engineer", "Éditeur", "analyst", "Level 2", "Baker"]
  others = in_line.map(title => job(title, [finalist("Ben")]))
    + stages.map(((title, stage)) => job(title, [finalist("Ben", stage: stage)]))
  expect bens_hints(others).map(it => it.title).join(",")
    == "Writer,chef,Nurse,analyst,Baker,Éditeur,Engineer,Level 2,Level 10, Tutor"
}

test "an old shortlist that has a name twice gives one hint, for whoever has got furthest" {
  twice = [finalist("ben"), finalist("BEN", stage: :declined), finalist("Ben ", stage: :accepted)]
  expect bens_hints([job("Engineer", twice)]).map(it => it.progress) == [:accepted]
}

// Few enough that drawn shortlists often share one.
table Name | text: Str {
  zoe      | "Zoë O’Neil"
  lower    | "zoë  o'neil"
  plain    | "Zoe O'Neil"
  ben      | "Ben"
}

type Step = waiting | offered(day: u8) | accepted | declined | withdrawn | gone
data Drawn { people: List<(Name, Step)>, is_closed: Bool }

// This leaves out anyone whom the shortlist would refuse.
fn Drawn.as_job(self, title: Str) -> Opened {
  var finalists = List<Finalist>()
  for (name, step) in @people {
    if finalists.any(it => is_refused_as_a_repeat(name.text, it.profile.name)) { continue }
    finalists.push(finalist(name.text, stage: match step {
      :waiting => :waiting
      :offered(day) => offered_until(day)
      :accepted => :accepted
      :declined => :declined
      :withdrawn => :withdrawn
      :gone => :gone
    }))
  }

  job(title, finalists, @is_closed)
}

fn is_refused_as_a_repeat(name: Str, listed: Str) -> Bool {
  var lineup = lineup_of([finalist(listed)])
  lineup.add("new", Profile { name }) catch _ { return true }
  false
}

// What NOTES.md says that this person is shown. `others` are in order of title.
fn model(person: Finalist, others: [Opened]) -> List<(Text, Progress)> {
  if person.stage is :accepted | :declined | :withdrawn | :gone { return [] }
  var accepted = List<(Text, Progress)>(), offers = copy accepted, in_line = copy accepted
  for other in others {
    for namesake in other.shortlist.lineup.finalists {
      if not is_refused_as_a_repeat(person.profile.name, namesake.profile.name) { continue }
      match namesake.stage {
        :accepted => accepted.push((other.id, :accepted))
        :offered(offer) => offers.push((other.id, :offered(offer.reply_by)))
        :waiting if not other.shortlist.is_closed => in_line.push((other.id, :in_line))
        else => {}
      }
    }
  }

  accepted + offers + in_line
}

test "the hints agree with a plain model" (own: Drawn, first: Drawn, second: Drawn, third: Drawn) {
  (here, others) =
    (own.as_job("Designer"), [first.as_job("a"), second.as_job("B"), third.as_job("c")])
  hints = hints_for(here, others.reversed() + [here])
  for person in here.shortlist.lineup.finalists {
    expect hints.filter(it => it.finalist_id == person.id).map(it => (it.shortlist_id, it.progress))
      == if own.is_closed { [] } else { model(person, others) }
  }
}

test "a hiring manager is told only of their own shortlists, and a recruiter of them all"
    with scenarios {
  play(() => {
    (team, (omar, manager_id)) = (team_with_finalists(), invited("Omar"))
    (engineer, writer) = (team.another("Engineer"), team.another("Writer"))
    for other in [engineer, writer] { other.add("Ben", hear_by: 9, days: 4) }
    asking = Server.other_jobs.list(team.id)
    expect team.hana.send(asking).map(it => it.title) == ["Engineer", "Writer"]

    hers = engineer.shortlist().job
    _ = team.rita.send(Server.shortlists.edit_job(engineer.id, Edit.of(hers, Job {
      ..hers,
      manager_id,
    })))

    expect team.hana.send(asking).map(it => it.title) == ["Writer"]
    expect team.rita.send(asking).map(it => it.title) == ["Engineer", "Writer"]
    expect omar.send(Server.other_jobs.list(engineer.id)).is_empty()
    expect omar.send(asking) fails e and e.kind is :not_found
    expect anonymous().send(asking) fails e and e.kind is :signed_out
  })
}
