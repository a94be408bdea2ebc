// Who did what to a shortlist, newest first.
import locale
import widgets/relative_time { RelativeTime }
import ../../share/lineup { Outcome, Timing }
import ../../src/events { Event, JobSummary, Losses, OfferSummary }
import ../../src/history { Entry }
import ./dates { day_count, short_date }
import ./outcomes { describe_answer, describe_restored }

const shown_at_first = 6

// `newest` is the first page. Entries never change, so an older page is fetched just once.
pub view History(id: Text, newest: List<Entry>) {
  var older: List<Entry>? = none
  var shows_whole_page = false
  live entries = @older else newest
  live count = if @shows_whole_page { @entries.size } else { min(@entries.size, shown_at_first) }

  // A history begins with the entry that started its shortlist.
  live has_older = @entries.last()?.event is not some(:started(_))

  <section>
    <h2>"History"</h2>
    <ul class="list history">
      for entry in @entries[..@count] {
        <li>
          <div>
            <p>"{entry.author} {describe(entry.event)}."</p>
            <small><RelativeTime at={entry.at} is_past={true}/></small>
          </div>
        </li>
      }
    </ul>
    <div class="row" tabindex="-1">
      if @count < @entries.size {
        <button class="link" on.click={@shows_whole_page = true}>
          if @has_older { "Show more" } else { "Show all {@entries.size}" }
        </button>
      } else if @has_older {
        <button class="link" on.click={@older = await Server.history.list(id, @entries.last()?.id)}>
          "Show older"
        </button>
      }
      if @older is not none {
        <button class="link" on.click={@older = none}>"Back to the newest"</button>
      }
    </div>
  </section>
}

fn describe(event: Event) -> Text {
  match event {
    :started(job) => "started the shortlist for {describe_job(job)}"
    :job_edited(job) => "changed the job to {describe_job(job)}"
    :added(name, none) => "added {name}"
    :added(name, some(timing)) => "added {name}, who {describe_timing(timing)}"
    :described(name, old_name) if name != old_name => "renamed {old_name} to {name}"
    :described(name, _) => "edited the note on {name}"
    :dated(name, timing) => "recorded that {name} {describe_timing(timing)}"
    :ranked(line) => "ranked the line: {line.join(", then ")}"
    :removed(name) => "removed {name}"
    :offered(offer) => "made an offer to {offer.name}, with a reply by {describe_offer(offer)}"
    :reply_date_moved(offer) => "moved {offer.name}'s reply date to {describe_offer(offer)}"
    :logged(name, outcome) => describe_outcome(name, outcome)
    :undone(name, answer, restored) =>
      "undid {describe_answer(name, answer)}, which brought back {describe_restored(restored)}"
    :closed => "closed the shortlist"
    :reopened => "reopened the shortlist"
    :calendar_changed(losses) =>
      "changed the working days, which meant that {describe_losses(losses)}"
  }
}

fn describe_job(job: JobSummary) -> Text {
  "{job.title}, with {job.openings.with_noun("opening", "openings")}, ranked by {job.manager_name}"
}

fn describe_timing(timing: Timing) -> Text {
  "must hear by {short_date(timing.hear_by)} and needs {day_count(timing.days, timing.kind)}"
}

fn describe_offer(offer: OfferSummary) -> Text {
  date = short_date(offer.reply_by)
  if offer.lost.is_empty() { date } else { "{date}, which stood to lose {locale.list(offer.lost)}" }
}

// A calendar's preview and its entries in the history both use these words.
pub fn describe_losses(losses: Losses) -> Text {
  var clauses = List<Text>()
  if not losses.newly_lost.is_empty() {
    clauses.push("{locale.list(losses.newly_lost)} would be lost")
  }

  if not losses.no_longer_lost.is_empty() {
    clauses.push("{locale.list(losses.no_longer_lost)} would no longer be lost")
  }

  clauses.join(", and ")
}

fn describe_outcome(name: Str, outcome: Outcome) -> Text {
  match outcome {
    :accepted => "logged that {name} accepted"
    :declined => "logged that {name} declined"
    :withdrawn => "withdrew the offer to {name}"
    :gone => "logged that {name} has gone elsewhere"
    :back_in_line => "put {name} back in line"
  }
}
