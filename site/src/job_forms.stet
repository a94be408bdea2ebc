// The forms that start a shortlist, and edit its job.
import editing { Draft }
import router
import widgets/dialog { Dialog }
import ../../src/people
import ../../src/shortlists { Job, Shortlist }
import ./layout { Field, FormButtons }

pub view NewShortlistDialog(on.close) {
  var draft = Draft<Job>.blank()

  <Dialog aria-label="Start a shortlist" on.close={on.close()}>
    <h2>"Start a shortlist"</h2>
    <form
      edits={edit @draft}
      key={1}
      on.submit={
        id = await Server.shortlists.start(form)
        router.push("/shortlists/{id}")
      }
    >
      <JobFields job={edit @draft}/>
      <FormButtons save="Start shortlist" on.cancel={on.close()}/>
    </form>
  </Dialog>
}

pub view JobDialog(shortlist: Shortlist, on.close) {
  var draft = Draft.of(shortlist.job)

  <Dialog aria-label="Edit the job" on.close={on.close()}>
    <h2>"Edit the job"</h2>
    <form
      edits={edit @draft}
      key={shortlist.id}
      on.submit={
        await Server.shortlists.edit_job(shortlist.id, form)
        on.close()
      }
    >
      <JobFields job={edit @draft}/>
      <FormButtons save="Save" on.cancel={on.close()}/>
    </form>
  </Dialog>
}

view JobFields(edit job: Draft<Job>) {
  live everyone = Server.people.list()

  <Field label="Job title" value={edit @job.title} required autofocus/>
  <Field label="Openings" type="number" min="1" value={edit @job.openings} required/>
  if @everyone is some(everyone) {
    <div>
      <label>
        "Who ranks the finalists"
        <select value={edit @job.manager_id} required>
          <option value="">"Choose the hiring manager"</option>
          for person in everyone.sorted_by(it => it.name) {
            // A disabled manager stays on their own shortlist, so that the rest can be edited.
            if person.is_disabled and person.id != @job.manager_id.text() { continue }
            <option value={person.id}>"{person.name} ({person.email})"</option>
          }
        </select>
      </label>
    </div>
  }
}
