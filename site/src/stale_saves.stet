// Stops an offer's Save once if the line has changed since its recruiter began to plan it.
// `calls.deciding_on` does that only for as long as its view lasts, and a recruiter may follow a
// link and come Back, or find the planner gone for a while.
import calls
import router
import ../../src/offers { Situation }

// What the planner last showed, and whether that has changed since the recruiter was last told.
data Sighting { last_shown: Situation, has_changed: Bool = false }

// By the id of the finalist whom the offer is for.
var sightings = Map<Text, Sighting>()

const stopped =
  "That wasn't saved, because this has changed since you opened it. Please check it and try again."

// `shown` is none while there's no planner on the screen.
pub helper watch(finalist_id: Text, shown: Situation?) {
  task start_afresh_at_a_link {
    if router.arrival is :pushed { _ = @sightings.swap_remove(finalist_id) }
  }

  task notice_changes {
    restart on shown

    situation = shown else return
    edit sighting = @sightings.get_or_insert(finalist_id, Sighting { last_shown: situation })
    if sighting.last_shown != situation {
      sighting = Sighting { last_shown: situation, has_changed: true }
    }
  }

  // Call this once they've been told of a change, so that their next press goes through.
  pub fn mark_as_told() {
    if shown is some(situation) { @sightings[finalist_id] = Sighting { last_shown: situation } }
  }

  pub fn stop_once_if_stale() {
    if @sightings.get(finalist_id)?.has_changed == true {
      mark_as_told()
      fail calls.invalid(stopped)
    }
  }
}
