import ./support/large_day

fn main() { large_day.withdraw_from_most_legs() }
