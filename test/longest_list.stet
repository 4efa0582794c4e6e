import ./support/large_day

fn main() { large_day.read_longest_list() }
