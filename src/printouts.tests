// Reads a printed report back.

// The timeline, the table, the marker problems if there are any, and the verdict.
pub fn sections(report: Str) -> List<Str> { report.split_text("\n\n").list() }

// The cells on each of a section's lines, apart from its heading.
pub fn cells(section: Str) -> List<List<Text>> {
  section.lines()[1..].map(line => {
    line.split_text("  ").map(cell => copy cell.trim()).filter(cell => not cell.is_empty())
  })
}

// The Result of the run, and then of each stage in the plan's order.
pub fn results(report: Str) -> List<Text> { cells(sections(report)[1]).map(row => row[1]) }

pub fn verdict(report: Str) -> List<Text> {
  section = sections(report).last() else panic("there's a verdict")
  section.lines().map(line => copy line)
}
