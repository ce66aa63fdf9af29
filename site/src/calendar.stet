// The year that it is now, where the reunion is.
import locale
import ./person { Year }

pub var this_year = current_year()

// A reunion may well run past midnight on New Year's Eve.
task follow_the_calendar {
  loop {
    await sleep(10m)
    @this_year = current_year()
  }
}

fn current_year() -> Year {
  today = locale.local_date(Clock.now()) else panic("a browser knows its own time zone")
  Year(today.year)
}
