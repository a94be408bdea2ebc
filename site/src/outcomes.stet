// Logging what became of a finalist or their offer.
import widgets/dialog
import ../../share/lineup { Outcome }

pub table outcome_label(outcome: Outcome) -> Str {
  :accepted     => "Log acceptance"
  :declined     => "Log refusal"
  :withdrawn    => "Withdraw offer"
  :gone         => "Mark as gone elsewhere"
  :back_in_line => "Put back in line"
}

pub fn confirm_outcome(name: Str, outcome: Outcome) -> Bool {
  question: Text = match outcome {
    :accepted => "Has {name} accepted?"
    :declined => "Has {name} declined?"
    :withdrawn => "Withdraw the offer to {name}?"
    :gone => "Has {name} gone elsewhere?"
    :back_in_line => "Put {name} back in line?"
  }

  await dialog.confirm(question, accept: "Yes")
}
