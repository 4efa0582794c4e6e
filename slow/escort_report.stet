// An escort's report on a day at its quota of guests, which takes minutes. Run it as full_day.stet
// says.
import /test/support/large_day

fn main() { large_day.report_as_escort() }
