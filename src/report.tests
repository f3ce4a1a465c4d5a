// Reads the figures back out of the reports of drawn cases, and compares them with the model's.
import ./model { verdict }
import ./settlement { divide }
import ./worlds { draw_worlds }

// The numbers with two places in a line, in hundredths.
pub fn figures_in(line: Str) -> List<Int> {
  line.words().filter(word => word.has('.')).filter_map(word => {
    word.trim_prefix("$").replace(",", "").replace(".", "").to_int()
  })
}

test "the report has the model's figures, and its columns add up to the fund" (seed: u64) {
  for world in draw_worlds(seed) {
    :divided(rows) = verdict(world) else continue
    report = text(divide(world.to_case()))
    lines = report.lines()[3..]
    var all_paid = 0, all_held = 0
    for i, row in rows {
      [points, repaid, paid, held] = figures_in(lines[i]) else panic("the row lacks a figure")
      expect lines[i].starts_with(row.name)
      expect (F64(points) - row.points * 100.0).abs() < 0.5 + 1e-6
      expect (F64(repaid) - row.repaid).abs() < 1.0
      expect (F64(paid + held) - row.total).abs() < 1.0
      expect (if row.is_contested { paid } else { held }) == 0
      expect lines[i].contains("contested") == row.is_contested
      expect lines[i].contains("expenses cut") == (repaid < row.expenses)
      all_paid += paid
      all_held += held
    }

    expect lines[rows.size + 1..rows.size + 4].flat_map(line => figures_in(line))
      == [all_paid, all_held, world.fund]
    expect all_paid + all_held == world.fund
  }
}
