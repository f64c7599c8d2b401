// The command that drives the library in ratings/. It has no subcommands yet.

fn main() -> u8 { 0 }
