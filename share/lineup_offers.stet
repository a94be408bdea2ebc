// Making offers, logging what comes of them, and undoing that.
part of lineup

// The furthest ahead that a reply date may be.
pub const max_reply_days = 90

pub fn Lineup.next_in_line(self) -> Finalist? { @finalists.first_where(it => it.stage is :waiting) }

// Returns why this finalist can't be given an offer or a new reply date, or none if they can.
pub fn Lineup.offer_refusal(self, finalist: Finalist) -> Text? {
  name = finalist.profile.name
  if finalist.stage is :offered(_) { return none }
  if finalist.stage is not :waiting { return "{name} is no longer in line." }
  if @free_openings() == 0 { return "Every opening already has a live or accepted offer." }
  if @next_in_line() is some(next) and next.id != finalist.id {
    return "{next.profile.name} is ranked ahead of {name}, and gets the next offer."
  }

  none
}

// Whether this finalist now has an offer until `reply_by`. One that was live keeps its first day.
pub spec fn is_offer_made(
  before: Lineup,
  after: Lineup,
  id: Str,
  reply_by: Date,
  today: Date,
) -> Bool {
  was = before.find(id) else return false
  made_on = if was.stage is :offered(earlier) { earlier.made_on } else { today }
  is_only_change(before, after, Finalist { ..was, stage: :offered(Offer { made_on, reply_by }) })
}

// Makes an offer to the first finalist in line, or moves the reply date of one that's live.
pub fn Lineup.offer(edit self, id: Str, reply_by: Date, today: Date) {
  claim if fails { identical(self, old self) }
  claim if succeeds { is_offer_made(old self, self, id, reply_by, today) }

  // Nobody gets an offer once they've answered or left, or one that's overdue or far too long.
  spec days_ahead = reply_by.day_number() - today.day_number()
  claim if succeeds {
    (old self).find(id)?.stage is some(:waiting | :offered(_)) and 0 <= days_ahead <= 90
  }

  // Nobody jumps the line.
  claim @finalists.size == (old @finalists).size
  claim every i, was in old @finalists {
    if was.stage is :waiting and @finalists[i] != was {
      every ahead in (old @finalists)[..i] { ahead.stage is not :waiting }
    }
  }

  // The limit on offers would hold if all were refused, so this says when one has to be accepted.
  claim if (old self).next_in_line() is some(next)
      and (old self).find(id) == next
      and old @free_openings() > 0
      and reply_date_refusal(reply_by, today) is none {
    succeeds and @free_openings() == old @free_openings() - 1
  }

  claim if (old self).find(id)?.stage is some(:offered(_)) and 0 <= days_ahead <= 90 { succeeds }

  at = @position_of(id)
  if @offer_refusal(@finalists[at]) is some(reason) { fail calls.invalid(reason) }
  if reply_date_refusal(reply_by, today) is some(reason) { fail calls.invalid(reason) }
  made_on = if @finalists[at].stage is :offered(live_offer) { live_offer.made_on } else { today }
  @finalists[at].stage = :offered(Offer { made_on, reply_by })
}

pub fn reply_date_refusal(reply_by: Date, today: Date) -> Text? {
  claim (result is none) == (0 <= reply_by.day_number() - today.day_number() <= 90)

  if reply_by < today { return "That reply date has already passed." }
  if reply_by.day_number() - today.day_number() > max_reply_days {
    return "Choose a reply date within the next {max_reply_days} days."
  }

  none
}

pub type Outcome = accepted | declined | withdrawn | gone | back_in_line

// Gives none if that can't happen to someone at this stage.
pub table stage_after(stage: Stage, outcome: Outcome) -> Stage? {
  :offered(_)              | :accepted                          => :accepted
  :offered(_)              | :declined                          => :declined
  :offered(_) or :accepted | :withdrawn                         => :withdrawn
  :waiting or :accepted    | :gone                              => :gone
  :accepted or :declined or :withdrawn or :gone | :back_in_line => :waiting
  _                        | _                                  => none
}

// What each outcome means, whichever stage it follows.
pub spec fn stage_for(outcome: Outcome) -> Stage {
  match outcome {
    :accepted => :accepted
    :declined => :declined
    :withdrawn => :withdrawn
    :gone => :gone
    :back_in_line => :waiting
  }
}

// Whether this finalist now has this outcome, and nothing else has changed but what an undo would
// bring back.
pub spec fn is_logged(before: Lineup, after: Lineup, id: Str, outcome: Outcome) -> Bool {
  (some(was), some(now)) = (before.find(id), after.find(id)) else return false
  is_only_change(before, after, Finalist {
    ..was,
    stage: stage_for(outcome),
    replaced: now.replaced,
  })
    and if outcome is :back_in_line {
      now.replaced.is_empty()
    } else {
      now.replaced == was.replaced + [was.stage]
    }
}

pub fn Lineup.log(edit self, id: Str, outcome: Outcome) {
  spec found = (old self).find(id)
  claim succeeds == (found is some(was) and stage_after(was.stage, outcome) is not none)
  claim if fails { identical(self, old self) }
  claim if succeeds { is_logged(old self, self, id, outcome) }

  // A yes or a no is logged just when there's a live offer to answer.
  claim if outcome is :accepted | :declined { succeeds == (found?.stage is some(:offered(_))) }

  at = @position_of(id)
  edit finalist = @finalists[at]
  stage = stage_after(finalist.stage, outcome)
    else fail calls.invalid("{finalist.profile.name} {why_not(outcome)}")
  if outcome is :back_in_line {
    finalist.replaced.clear()
  } else {
    finalist.replaced.push(finalist.stage)
  }

  finalist.stage = stage
}

table why_not(outcome: Outcome) -> Str {
  :accepted or :declined or :withdrawn => "doesn't have a live offer."
  :gone                                => "isn't in line."
  :back_in_line                        => "is already in line, or has a live offer."
}

// Whether this finalist is back at the stage that their last answer replaced, and nothing else has
// changed.
pub spec fn is_undone(before: Lineup, after: Lineup, id: Str) -> Bool {
  (some(was), some(now)) = (before.find(id), after.find(id)) else return false
  was.replaced == now.replaced + [now.stage]
    and is_only_change(before, after, Finalist { ..was, stage: now.stage, replaced: now.replaced })
}

// Brings back what this finalist's last answer replaced. That isn't a new offer, so neither the
// ranking nor today's date matters.
pub fn Lineup.undo(edit self, id: Str) {
  claim if fails { identical(self, old self) } else { is_undone(old self, self, id) }

  // It's refused only if there's nothing to undo, or if it needs an opening and none is free.
  claim succeeds
    == ((old self).find(id) is some(was)
      and was.replaced.last() is some(earlier)
      and (earlier is not :offered(_) | :accepted
        or was.stage is :accepted
        or old @free_openings() > 0))

  at = @position_of(id)
  var restored = copy @finalists[at]
  name = restored.profile.name
  restored.stage =
    restored.replaced.pop() else fail calls.invalid("{name} has no answer that can be undone.")
  if restored.holds_opening() and not @finalists[at].holds_opening() and @free_openings() == 0 {
    fail calls.invalid(
      "{name} would need an opening, and every opening already has a live or accepted offer."
    )
  }

  @finalists[at] = restored
}

// Undoing an answer gives back the very lineup that it was logged in.
pub proof fn an_undo_reverses_an_answer(
  before: Lineup,
  answered: Lineup,
  after: Lineup,
  id: Str,
  outcome: Outcome,
) {
  require outcome is not :back_in_line
  require is_logged(before, answered, id, outcome), is_undone(answered, after, id)
  claim after == before
}
