// Reads a printed report back, a cell at a time.
import ./spans { Span, read_figure }

// The cells on each line of the section that starts with `heading`, from the heading on.
pub fn section(report: Str, heading: Str) -> List<List<Text>> {
  found = report.split_text("\n\n").first_where(part => part.starts_with(heading)) else return []
  found.lines().map(line => cells_of(line))
}

fn cells_of(line: Str) -> List<Text> {
  var cells = List<Text>()
  for cell in line.split_text("  ") {
    if not cell.is_blank() { cells.push(cell.trim()) }
  }

  cells
}

// A vessel's line of a sheet.
pub data Line {
  heated_at: Span,
  sauce_at: Span,
  rise: Span,
  inflow: Span,
  vapor: Span,
  outflow: Span,
  brix: Span,
  duty: Span,
}

pub fn read_line(cells: [Text]) -> Line {
  [heated_at, sauce_at, _, rise, inflow, vapor, outflow, brix, duty] =
    cells[1..].map(cell => read_figure(cell)) else panic("a vessel has nine figures")
  Line { heated_at, sauce_at, rise, inflow, vapor, outflow, brix, duty }
}
