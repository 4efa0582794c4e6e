// slow/full_day.stet does the same on a day that's at its quota of guests.
import ./support/large_day

fn main() { large_day.run(visit_count: 5) }
