// Compares a lineup before and after a change, for the rules in state.stet.
import ../share/lineup { Lineup }

// Whether the finalists who were there already are in the same order, and ahead of any new ones.
pub fn keeps_ranking(before: Lineup, after: Lineup) -> Bool {
  kept = before.finalists.map(it => it.id).filter(id => after.find(id) is not none)
  ids = after.finalists.map(it => it.id)
  kept.size <= ids.size and ids[..kept.size] == kept
}

// Whether no date, offer or answer was recorded or changed. Someone in line may have been removed.
pub fn keeps_dates_and_offers(before: Lineup, after: Lineup) -> Bool {
  are_unchanged = after.finalists.all(finalist => {
    earlier = before.find(finalist.id)
    finalist.timing == earlier?.timing and finalist.stage == (earlier?.stage else :waiting)
  })

  are_unchanged
    and before.finalists.all(it => it.stage is :waiting or after.find(it.id) is not none)
}
