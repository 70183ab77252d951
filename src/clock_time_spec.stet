// Says which minute a moment is in, for the claim about placing a time.

part of clock_time

spec fn minute_of(moment: Moment) -> Int { moment.micros().floor_div(60_000_000) }
