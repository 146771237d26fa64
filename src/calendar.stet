// The factory's days.
import settings
import time { Date }
import tzdata
import zone { Zone }
import server/config

// A Date can be in the year 0, which Postgres doesn't have, and a plan looks back from its day.
pub type Workday = Date where it.year >= 1900

pub fn zone_from_settings() -> Zone {
  name = settings.text("TIME_ZONE") else "America/Mexico_City"
  tzdata.load(name) else fail config.invalid("TIME_ZONE", "it isn't an IANA time zone")
}

// At the factory. In UTC, the next day begins while its drivers are still on their evening rounds.
pub fn today() -> Date { settings.Given<Zone>.get().to_local(Clock.now()).date }
