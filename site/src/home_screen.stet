// Every shortlist that the user may see.
import ../../src/shortlists
import ./layout { Layout }

view HomeScreen() at "/" in Layout {
  live all = await Server.shortlists.list()

  <header>
    <h1>"Shortlists"</h1>
    <button on.click={Server.sign_out("/")}>"Sign out"</button>
  </header>
  <ul class="list">
    for shortlist in @all { <li>{shortlist.job.title}</li> }
  </ul>
}
