// The date where the district is, by the zone that main has read.
import settings
import zone { Zone }
import ./calendar { Day, Week }

pub fn today() -> Day { settings.Given<Zone>.get().to_local(Clock.now()).date }

pub fn this_week() -> Week { calendar.week_of(today()) }
