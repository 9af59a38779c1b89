// How times are shown to people. Both kinds are rounded down to the second.
import time

pub fn moment(at: Moment) -> Text { time.Timestamp.of(at).format_fixed(0) }

pub fn duration(length: Duration) -> Text { time.format_duration(length.round_down(1s)) }

expect moment(Moment.epoch() + 61.9s) == "1970-01-01T00:01:01Z"
expect duration(61.9s) == "1m1s"
