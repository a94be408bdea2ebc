// Today's date. It comes from the server, so that everyone sees the same backups as safe.
import time { Date }
import server/backend { Now, ServerZone, User }

export query today(_: User, now: Now, zone: ServerZone) -> Date { zone.to_local(now).date }
