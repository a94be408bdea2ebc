// What a shortlist's history records. Names are copied in, so that an entry still makes sense after
// a finalist has been renamed or removed.
import time { Date }
import ../share/lineup { Outcome, Stage, Timing }

pub type Event =
  | started(JobSummary)
  | job_edited(JobSummary)
  | added(name: Text, timing: Timing?)
  | described(name: Text, old_name: Text)
  | dated(name: Text, timing: Timing)
  | ranked(line: List<Text>)
  | removed(name: Text)
  | offered(OfferSummary)
  | reply_date_moved(OfferSummary)
  | logged(name: Text, outcome: Outcome)
  | undone(name: Text, answer: Stage, restored: Stage)
  | closed
  | reopened
  | calendar_changed(Losses)

pub data JobSummary { title: Text, openings: Int, manager_name: Text }

// `lost` names the backups who stood to be lost when the reply date was saved.
pub data OfferSummary { name: Text, reply_by: Date, lost: List<Text> }

// The backups on one shortlist whom a new calendar loses, and those whom only the old one did.
pub data Losses { newly_lost: List<Text>, no_longer_lost: List<Text> }
