// Compares a lineup before and after a change, for the rules in state_rules.stet.
import ../share/lineup { Lineup, all_but }

// Whether the finalists who were there already are in the same order, and ahead of any new ones.
pub fn keeps_ranking(before: Lineup, after: Lineup) -> Bool {
  // Editing finalists, adding some at the end and removing one all pass.
  claim if before.finalists.size <= after.finalists.size
      and every i, was in before.finalists { after.finalists[i].id == was.id } {
    result
  }

  claim every at in 0..before.finalists.size {
    if after.finalists == all_but(before.finalists, at) { result }
  }

  // If it passes, nobody has got ahead of anyone who was there already, even by being added.
  claim if result {
    every place, was in before.finalists {
      every new_place, now in after.finalists {
        if now.id == was.id {
          every ahead in after.finalists[..new_place] {
            any earlier in before.finalists[..place] { earlier.id == ahead.id }
          }
        }
      }
    }
  }

  kept = before.finalists.map(it => it.id).filter(id => after.find(id) is not none)
  ids = after.finalists.map(it => it.id)
  spec old_ids = before.finalists.map(it => it.id)
  prove every at in 0..before.finalists.size {
    if after.finalists == all_but(before.finalists, at) { kept == ids }
  } by {
    // No two ids are the same, so just the removed one is missing.
    prove every i, id in old_ids { (after.find(id) is not none) == (i != at) }
    prove old_ids == old_ids[..at] + [old_ids[at]] + old_ids[at + 1..]
  }

  kept.size <= ids.size and ids[..kept.size] == kept
}

// Whether no date, offer or answer was recorded or changed. Someone in line may have been removed.
pub fn keeps_dates_and_offers(before: Lineup, after: Lineup) -> Bool {
  // Ranking, removing someone in line, describing and adding someone with no dates all pass.
  claim if is_permutation(after.finalists, before.finalists) { result }
  claim every at, was in before.finalists {
    if was.stage is :waiting and after.finalists == all_but(before.finalists, at) { result }
  }

  claim if before.finalists.size <= after.finalists.size and every i, now in after.finalists {
    now.timing == before.finalists.get(i)?.timing and match before.finalists.get(i) {
      some(was) => now.id == was.id and now.stage == was.stage and now.replaced == was.replaced
      none => now.stage is :waiting
    }
  } {
    result
  }

  // If it passes, everyone has the dates, the stage and the undos that they had, or else is new and
  // has none.
  claim if result {
    every now in after.finalists {
      (every was in before.finalists {
        if was.id == now.id {
          now.timing == was.timing and now.stage == was.stage and now.replaced == was.replaced
        }
      }) and (before.find(now.id) is not none or (now.timing is none and now.stage is :waiting))
    }
  }

  claim if result {
    every was in before.finalists { was.stage is :waiting or after.find(was.id) is not none }
  }

  are_unchanged = after.finalists.all(finalist => {
    earlier = before.find(finalist.id)
    finalist.timing == earlier?.timing
      and finalist.stage == (earlier?.stage else :waiting)
      and finalist.replaced == (earlier?.replaced else [])
  })

  are_unchanged
    and before.finalists.all(it => it.stage is :waiting or after.find(it.id) is not none)
}

// Whether everyone who had dates, an offer or an answer still has the name that they had.
pub fn keeps_recorded_names(before: Lineup, after: Lineup) -> Bool {
  // Ranking passes, and so does any change that renames only those in line with no dates.
  claim if is_permutation(after.finalists, before.finalists) { result }
  claim result == every was in before.finalists {
    every now in after.finalists {
      if now.id == was.id and now.profile.name != was.profile.name {
        was.timing is none and was.stage is :waiting
      }
    }
  }

  before.finalists.all(was => {
    (was.timing is none and was.stage is :waiting)
      or after.finalists.all(now => now.id != was.id or now.profile.name == was.profile.name)
  })
}
