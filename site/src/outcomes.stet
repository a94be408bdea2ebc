// Logging what became of a finalist or their offer, and undoing that.
import widgets/dialog
import ../../share/lineup { Finalist, Outcome, Stage }
import ./dates { short_date }

pub table outcome_label(outcome: Outcome) -> Str {
  :accepted     => "Log acceptance"
  :declined     => "Log refusal"
  :withdrawn    => "Withdraw offer"
  :gone         => "Mark as gone elsewhere"
  :back_in_line => "Put back in line"
}

pub fn confirm_outcome(name: Str, outcome: Outcome) -> Bool {
  question: Text = match outcome {
    :accepted => "Has {name} accepted?"
    :declined => "Has {name} declined?"
    :withdrawn => "Withdraw the offer to {name}?"
    :gone => "Has {name} gone elsewhere?"
    :back_in_line => "Put {name} back in line?"
  }

  detail = if outcome is :back_in_line {
    "They will have no offer, and nothing will be left to undo."
  } else {
    ""
  }

  await dialog.confirm(question, detail, accept: "Yes")
}

pub fn confirm_undo(finalist: Finalist, restored: Stage) -> Bool {
  question: Text = "Undo {describe_answer(finalist.profile.name, finalist.stage)}?"
  await dialog.confirm(question, "This brings back {describe_restored(restored)}.", accept: "Yes")
}

// An undo's question and its entry in the history both use these words.
pub fn describe_answer(name: Str, answer: Stage) -> Text {
  match answer {
    :accepted => "{name}'s acceptance"
    :declined => "{name}'s refusal"
    :withdrawn => "the withdrawal of {name}'s offer"
    :gone => "marking {name} as gone"
    :waiting | :offered(_) => panic("only an answer can be undone")
  }
}

pub fn describe_restored(restored: Stage) -> Text {
  match restored {
    :waiting => "their place in line"
    :offered(offer) =>
      "their offer of {short_date(offer.made_on)}, with a reply by {short_date(offer.reply_by)}"
    :accepted => "their acceptance"
    :declined | :withdrawn | :gone => panic("no answer replaces these")
  }
}
