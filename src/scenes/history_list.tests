import test_tabs { css }
import server/scenarios
import ../finalists
import ../main { play }
import ../team { team_with_finalists }

test "the history tells the manager who did what, newest first" with scenarios, test_tabs {
  play(() => {
    team = team_with_finalists()
    team.rita.send(team.offer("Ada", until: 6))
    team.raj.send(team.offer("Ada", until: 9))
    team.raj.send(team.offer("Ada", until: 9))  // This changes nothing, so it isn't recorded.
    team.raj.send(team.answer("Ada", :declined))
    team.hana.send(Server.finalists.move(team.id, team.finalist("Ben").id, none))

    tab = team.open(team.hana)
    expect tab.count(css(".history p")) == 6
    tab.click("Show all 8")
    expect tab.texts(css(".history p")) == [
      "Hana ranked the line: Cleo, then Ben.",
      "Raj logged that Ada declined.",
      "Raj moved Ada's reply date to Mar 9, which stood to lose Ben and Cleo.",
      "Rita made an offer to Ada, with a reply by Mar 6.",
      "Rita added Cleo, who must hear by Mar 11 and needs 2 days.",
      "Rita added Ben, who must hear by Mar 9 and needs 4 days.",
      "Rita added Ada, who must hear by Mar 3 and needs 5 days.",
      "Rita started the shortlist for Designer, with 1 opening, ranked by Hana.",
    ]
  })
}
