// The date at the plot, which is in the server's time zone.
import time
import server/backend { Now, ServerZone }

// Only this module can make one, so a date that a browser sent can't be mistaken for it.
pub check Today { pub readonly date: time.Date }

pub fn Today.new(now: Now, zone: ServerZone) -> Today { Today { date: zone.to_local(now).date } }

pub fn Today.year(self) -> Int { @date.year }
