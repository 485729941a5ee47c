// phases: runs a command, and holds each of its stages to a time budget.
fn main() {}
