// A day at its quota of 1,000 guests, which takes over a minute. Run it in an empty folder, with
// the built server's path in PROGRAM, a free port in PORT, and that port's address in URL.
import /test/support/large_day

fn main() { large_day.run(visit_count: 20) }
