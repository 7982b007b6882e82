// The times that a client may send. A time zone can take a valid date outside the years 1 to 9999,
// and clients might then fail to read any reply that had it.
import error

const start_of_year_one = Moment.from_seconds(-62_135_596_800)
const start_of_year_10000 = Moment.from_seconds(253_402_300_800)

pub fn check_year(time: Moment) {
  claim succeeds == (-62_135_596_800 <= time.seconds() < 253_402_300_800)

  error.check(time >= start_of_year_one, "That date is before year 1.", code: "bad_date")
  error.check(time < start_of_year_10000, "That date is after year 9999.", code: "bad_date")
}
