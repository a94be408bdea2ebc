// The finalists who have accepted, or are out of the running.
import ../../share/lineup { Stage }
import ../../src/shortlists { Shortlist }
import ./finalist_menu { Editing, FinalistDialogs, FinalistMenu }

pub view Settled(shortlist: Shortlist) {
  live settled = shortlist.lineup.finalists.filter(it => ending(it.stage) is not none)
  var editing: Editing? = none

  <section>
    <h2>"Settled"</h2>
    if @settled.is_empty() {
      <p class="muted">"Nobody has accepted, declined or left yet."</p>
    }
    <ul class="list settled">
      for finalist in @settled {
        <li>
          <div>{finalist.profile.name}<small>{finalist.profile.note}</small></div>
          <span class="badge" class.success={finalist.stage is :accepted}>
            {ending(finalist.stage) else ""}
          </span>
          <FinalistMenu shortlist={shortlist} finalist={finalist} editing={edit @editing}/>
        </li>
      }
    </ul>
    <FinalistDialogs shortlist={shortlist} editing={edit @editing}/>
  </section>
}

table ending(stage: Stage) -> Str? {
  :waiting or :offered(_) => none
  :accepted               => "Accepted"
  :declined               => "Declined"
  :withdrawn              => "Offer withdrawn"
  :gone                   => "Gone elsewhere"
}
