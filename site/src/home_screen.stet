// Every shortlist that the user may see.
import icons { Icon }
import ../../src/account
import ../../src/shortlists
import ./job_forms { NewShortlistDialog }
import ./layout { Shell }

view HomeScreen() at "/" in Shell {
  live all = await Server.shortlists.list()
  live is_staff = await Server.account.is_staff()
  var is_starting = false

  <title>"Shortlists"</title>
  <header>
    <h1>"Shortlists"</h1>
    if @is_staff {
      <button class="primary" on.click={@is_starting = true}>
        <Icon name={icons.plus}/>"New shortlist"
      </button>
    }
  </header>
  <ul class="list">
    for shortlist in @all {
      <li><a href="/shortlists/{shortlist.id}">{shortlist.job.title}</a></li>
    }
  </ul>
  if @is_starting { <NewShortlistDialog on.close={@is_starting = false}/> }
}
