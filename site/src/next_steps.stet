// The cards at the top of a shortlist: one for each live offer, and one for the next offer to make.
import calls
import locale
import time { Date }
import ../../share/lineup { Finalist, Offer, Outcome }
import ../../share/workdays { Workdays }
import ../../src/offers
import ../../src/shortlists { Shortlist }
import ./advice { advice_for, live_offer_paragraph }
import ./dates { full_date, short_date }
import ./outcomes { confirm_outcome }

pub view NextSteps(shortlist: Shortlist, today: Date, workdays: Workdays) {
  live lineup = shortlist.lineup
  live hired = @lineup.accepted().map(it => Text(it.profile.name))

  <div class="steps">
    if @lineup.free_openings() > 0 and @lineup.next_in_line() is some(finalist) {
      <NextOffer shortlist={shortlist} finalist={finalist} today={today} workdays={workdays}/>
    }
    for finalist in @lineup.finalists {
      if finalist.stage is :offered(offer) {
        <LiveOffer
          shortlist={shortlist}
          finalist={finalist}
          offer={offer}
          today={today}
          workdays={workdays}
        />
      }
    }
    if @hired.size == @lineup.openings {
      <div class="card step filled">
        <small>"Filled"</small>
        <h2>"{locale.list(@hired)} said yes"</h2>
        <p>"Once everyone else has been told, a recruiter can close this shortlist."</p>
      </div>
    }
  </div>
}

view NextOffer(shortlist: Shortlist, finalist: Finalist, today: Date, workdays: Workdays) {
  live advice = advice_for(shortlist.lineup, finalist, today, workdays)

  <div class="card step">
    <small>"Next offer"</small>
    <h2>{@advice.headline}</h2>
    <p>{@advice.detail}</p>
    <div class="row">
      <a class="button primary" href="/shortlists/{shortlist.id}/offer/{finalist.id}">
        if shortlist.allowed.has(:log_offers) { "Plan the offer" } else { "Try reply dates" }
      </a>
    </div>
  </div>
}

view LiveOffer(
  shortlist: Shortlist,
  finalist: Finalist,
  offer: Offer,
  today: Date,
  workdays: Workdays,
) {
  live decision = calls.deciding_on(finalist)
  live name = finalist.profile.name

  fn log(outcome: Outcome) {
    if await confirm_outcome(@name, outcome) {
      await Server.offers.log(shortlist.id, @decision.seen, outcome)
    }
  }

  <div class="card step" class.overdue={offer.reply_by < today}>
    <small>"Offered {short_date(offer.made_on)}"</small>
    if offer.reply_by < today {
      <h2>"{@name}'s reply was due {full_date(offer.reply_by)}"</h2>
      <p>
        "The offer holds its opening until it's answered or withdrawn. The timeline assumes that happens today."
      </p>
    } else {
      <h2>"{@name} has until {full_date(offer.reply_by)}"</h2>
      <p>{live_offer_paragraph(shortlist.lineup, finalist, offer, today, workdays)}</p>
    }
    <div class="row">
      if shortlist.allowed.has(:log_offers) {
        <button aria-label="{@name} accepted" on.click={await log(:accepted)}>"Accepted"</button>
        <button aria-label="{@name} declined" on.click={await log(:declined)}>"Declined"</button>
      }
      <a class="button" href="/shortlists/{shortlist.id}/offer/{finalist.id}">
        if shortlist.allowed.has(:log_offers) { "Change date" } else { "Try other dates" }
      </a>
    </div>
  </div>
}
