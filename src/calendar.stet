// The factory's days.
import json { Json }
import settings
import sql { Row }
import time { Date }
import tzdata
import zone { Zone }
import server/config

// A Date can be in the year 0, which Postgres doesn't have, and a plan looks back from its day.
pub type Workday = Date where it.year >= 1900

pub type Weekday = monday | tuesday | wednesday | thursday | friday | saturday | sunday
pub Weekday is Json, Row

pub fn weekday_of(day: Date) -> Weekday { Weekday.all[day.weekday() - 1] }

pub fn zone_from_settings() -> Zone {
  name = settings.text("TIME_ZONE") else "America/Mexico_City"
  tzdata.load(name) else fail config.invalid("TIME_ZONE", "it isn't an IANA time zone")
}

// At the factory. In UTC, the next day begins while its drivers are still on their evening rounds.
pub fn today() -> Date { settings.Given<Zone>.get().to_local(Clock.now()).date }
