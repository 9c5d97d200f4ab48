// Types that the requests and replies of several modules share.
import error
import time { Date }
import unicode
import server/owned

pub type Name = Text where 1 <= it.char_count() <= 100, has_something_to_see(it), "can't be blank"

fn has_something_to_see(text: Str) -> Bool {
  text.chars.any(char => not char.is_space() and not unicode.is_default_ignorable(char))
}

// A list's `after` and `limit`, from the query string.
pub type Paging = owned.Wanted<100>

// A forecast looks at every day up to a posting's end, so dates have a range.
pub type CalendarDate = Date where 1950 <= it.year <= 2099, "must be in the years 1950 to 2099"

pub fn over_quota(take limit: error.Sentence) -> error.Error {
  error.conflict(limit, code: "over_quota")
}

// Days begin at midnight UTC, wherever a vessel is.
pub fn today() -> Date { time.date(Clock.now()) }

pub type Days = Decimal(2)

// A point is a hundredth of a day.
pub fn days(points: Int) -> Days { Days.units(points) }
