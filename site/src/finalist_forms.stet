// The forms that add a finalist, describe one, and record their dates.
import calls { Seen }
import editing { Draft }
import time { Date }
import widgets/dialog { Dialog }
import ../../share/calendars { DayKind }
import ../../share/lineup { Days, Finalist, Profile, Timing }
import ../../src/finalists
import ./layout { Field, FormButtons }

pub view AddFinalistDialog(id: Text, may_record_dates: Bool, on.close) {
  fn add(profile: Profile, hear_by: Date?, days: Days?, kind: DayKind = :calendar) {
    await Server.finalists.add(id, profile, timing_from(hear_by, days, kind))
  }

  <Dialog aria-label="Add a finalist" on.close={on.close()}>
    <h2>"Add a finalist"</h2>
    <form
      on.submit={
        await add(form)
        form.reset()
        on.close()
      }
    >
      <Field label="Name" name="name" required autofocus autocomplete="off"/>
      <Field label="Note (optional)" name="note" autocomplete="off"/>
      if may_record_dates {
        <div class="field-pair">
          <Field label="Must hear back by" name="hear_by" type="date"/>
          <Field label="Days to decide" name="days" type="number"/>
        </div>
        <small class="muted">"If you haven't asked them yet, leave both blank."</small>
        <label>"Kind of days" <select name="kind" value="calendar"><KindOptions/></select></label>
      }
      <FormButtons save="Add to the line" on.cancel={on.close()}/>
    </form>
  </Dialog>
}

view KindOptions() {
  <option value="calendar">"Calendar days"</option>
  <option value="working">"Working days"</option>
}

fn timing_from(hear_by: Date?, days: Days?, kind: DayKind) -> Timing? {
  if hear_by is none and days is none { return none }
  Timing {
    hear_by: hear_by else fail calls.invalid("Enter the date too.", field: "hear_by"),
    days: days else fail calls.invalid("Enter their days too.", field: "days"),
    kind,
  }
}

pub view ProfileDialog(id: Text, finalist: Finalist, may_rename_anyone: Bool, on.close) {
  var draft = Draft.of(finalist.profile)
  live is_name_fixed = finalist.has_record() and not may_rename_anyone

  // A name that was typed before it became fixed will be refused, so it can still be typed back.
  live is_locked = @is_name_fixed and @draft.name.text() == finalist.profile.name

  <Dialog aria-label="Edit a finalist" on.close={on.close()}>
    <h2>"Edit {finalist.profile.name}"</h2>
    <form
      edits={edit @draft}
      key={finalist.id}
      on.submit={
        await Server.finalists.describe(id, finalist.id, form)
        on.close()
      }
    >
      <Field
        label="Name"
        value={edit @draft.name}
        required
        readonly={@is_locked}
        autofocus={not @is_name_fixed}
      />
      if @is_name_fixed {
        <small class="muted">
          "Only a recruiter can change this name, since {why_fixed(finalist)}."
        </small>
      }
      <Field label="Note (optional)" value={edit @draft.note} autofocus={@is_name_fixed}/>
      <FormButtons save="Save" on.cancel={on.close()}/>
    </form>
  </Dialog>
}

fn why_fixed(finalist: Finalist) -> Text {
  name = finalist.profile.name
  match finalist.stage {
    :waiting => "{name}'s dates have been recorded"
    :offered(_) => "{name} has an offer"
    else => "{name} is no longer in line"
  }
}

pub view DatesDialog(id: Text, finalist: Finalist, on.close) {
  var draft = Draft.of(finalist.timing)

  // This doesn't follow a rename, since what has been typed is about the person who was named.
  var name_at_first = Text(finalist.profile.name)

  <Dialog aria-label="Record a finalist's dates" on.close={on.close()}>
    <h2>"Dates for {@name_at_first}"</h2>
    <form
      edits={edit @draft}
      key={finalist.id}
      on.submit={
        // allow(unchecked-edit): no refresh changes that name.
        await Server.finalists.record_dates(id, finalist.id, Seen.of(@name_at_first), form)
        on.close()
      }
    >
      <div class="field-pair">
        <Field
          label="Must hear back by"
          type="date"
          value={edit @draft.hear_by}
          required
          autofocus
        />
        <Field label="Days to decide" type="number" value={edit @draft.days} required/>
      </div>
      <label>"Kind of days" <select value={edit @draft.kind}><KindOptions/></select></label>
      <small class="muted">"Count the day of the offer. Working days skip our days off."</small>
      <FormButtons save="Save" on.cancel={on.close()}/>
    </form>
  </Dialog>
}
