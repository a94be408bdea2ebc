// What can be done about one finalist.
import calls
import icons { Icon }
import widgets/dialog
import widgets/menus { Menu, MenuItem }
import ../../share/lineup { Finalist, Outcome, Stage, stage_after }
import ../../src/finalists
import ../../src/offers
import ../../src/shortlists { Shortlist }
import ./finalist_forms { DatesDialog, ProfileDialog }
import ./outcomes { confirm_outcome, confirm_undo, outcome_label }

// The form that's open, with its finalist's id.
pub type Editing = profile(Text) | dates(Text)

pub view FinalistMenu(shortlist: Shortlist, finalist: Finalist, edit editing: Editing?) {
  live decision = calls.deciding_on(finalist)
  live name = finalist.profile.name

  action log(outcome: Outcome) {
    skip if running

    if await confirm_outcome(@name, outcome) {
      await Server.offers.log(shortlist.id, @decision.seen, outcome)
    }
  }

  action undo(restored: Stage) {
    skip if running

    if await confirm_undo(finalist, restored) {
      await Server.offers.undo(shortlist.id, @decision.seen)
    }
  }

  action remove() {
    skip if running

    if await dialog.confirm(
      "Remove {@name} from this shortlist?",
      accept: "Remove",
      is_destructive: true,
    ) {
      await Server.finalists.remove(shortlist.id, @decision.seen)
    }
  }

  if not shortlist.allowed.has(:edit_finalists) { return }
  <Menu class="ghost icon" aria-label="More for {@name}">
    view label() { <Icon name={icons.ellipsis}/> }
    if shortlist.allowed.has(:record_dates) {
      <MenuItem on.click={@editing = :dates(finalist.id)}>"Record dates"</MenuItem>
    }
    <MenuItem on.click={@editing = :profile(finalist.id)}>"Edit name or note"</MenuItem>
    if shortlist.allowed.has(:log_offers) {
      if finalist.replaced.last() is some(restored) {
        <MenuItem on.click={undo(restored)}>"Undo"</MenuItem>
      }
      for outcome in Outcome.all if stage_after(finalist.stage, outcome) is not none {
        <MenuItem on.click={log(outcome)}>{outcome_label(outcome)}</MenuItem>
      }
    }
    if finalist.stage is :waiting {
      <MenuItem on.click={remove()}>"Remove from shortlist"</MenuItem>
    }
  </Menu>
}

// This is drawn outside the rows, so that a form stays open if someone else moves its finalist.
pub view FinalistDialogs(shortlist: Shortlist, edit editing: Editing?) {
  if @editing is some(:profile(id)) and shortlist.lineup.find(id) is some(finalist) {
    <ProfileDialog
      id={shortlist.id}
      finalist={finalist}
      may_rename_anyone={shortlist.allowed.has(:rename_anyone)}
      on.close={@editing = none}
    />
  }
  if @editing is some(:dates(id)) and shortlist.lineup.find(id) is some(finalist) {
    <DatesDialog key={id} id={shortlist.id} finalist={finalist} on.close={@editing = none}/>
  }
}
