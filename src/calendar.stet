// Today's date and the working days. They come from the server, so that everyone sees the same
// backups as safe.
import time { Date }
import server/backend { Now, ServerZone, User }
import ../share/calendars { Calendar }
import ./state { State }

export query today(_: User, now: Now, zone: ServerZone) -> Date { zone.to_local(now).date }

// Gives none until a recruiter has set it.
export query saved(_: User, db: State) -> Calendar? { db.saved_calendar() }
