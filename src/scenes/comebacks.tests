// Where someone comes back in, if the line changed while they were out of it.
import test_tabs { BrowserTab, css }
import server/scenarios { wait }
import ../main { play }
import ../team { team_with_an_offer, team_with_finalists }
import ./page { click_each, names }

with scenarios, test_tabs

// Lifts the row at this place in the line, counting from 1, and moves it by one place.
fn drag(tab: BrowserTab, place: Int, key: Str) {
  tab.focus(css("[aria-label='Finalists in line'] li:nth-child({place}) > button"))
  for pressed in ["space", key, "space"] { tab.press(pressed) }
  wait(3s)
}

test "dragging the first choice down and back up doesn't let someone who has gone jump her" {
  play(() => {
    team = team_with_finalists()
    team.rita.send(team.answer("Ben", :gone))
    tab = team.open(team.hana)
    drag(tab, 1, "arrowdown")
    drag(tab, 2, "arrowup")
    team.rita.send(team.undoing("Ben"))
    expect team.order() == "Ada Ben Cleo"
    team.rita.send(team.offer("Ada", until: 5))
  })
}

test "someone who comes back has their old place, though another is now ahead of them" {
  play(() => {
    team = team_with_finalists()
    team.rita.send(team.answer("Ben", :gone))
    tab = team.open(team.hana)
    drag(tab, 1, "arrowdown")
    team.rita.send(team.undoing("Ben"))
    wait(3s)
    expect names(tab) == ["Cleo", "Ben", "Ada"]
  })
}

test "it makes no difference which of two neighbors is dragged past the other" {
  play(() => {
    team = team_with_finalists()
    team.rita.send(team.answer("Cleo", :gone))
    (place, key) = each((1, "arrowdown"), (2, "arrowup"))
    drag(team.open(team.hana), place, key)
    team.rita.send(team.answer("Cleo", :back_in_line))
    expect team.order() == "Ben Ada Cleo"
  })
}

test "someone who has gone moves up when a finalist ahead of them is removed" {
  play(() => {
    team = team_with_finalists()
    rita = team.open(team.rita)
    click_each(rita, ["More for Ben", "Mark as gone elsewhere", "Yes"])
    expect rita.texts(css(".settled .badge")) == ["Gone elsewhere"]

    rita.click("Plan the offer")
    click_each(team.open(team.hana), ["More for Ada", "Remove from shortlist", "Remove"])
    wait(3s)
    expect rita.is_visible("That finalist is no longer on this shortlist.")

    click_each(rita, ["Designer", "More for Ben", "Put back in line", "Yes"])
    expect names(rita) == ["Ben", "Cleo"]
  })
}

test "someone who has an offer keeps their place too" {
  play(() => {
    team = team_with_an_offer()
    drag(team.open(team.hana), 2, "arrowup")
    team.rita.send(team.answer("Ada", :declined))
    team.rita.send(team.answer("Ada", :back_in_line))
    expect team.order() == "Ada Cleo Ben"
  })
}
