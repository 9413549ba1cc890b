// A pay statement as a spreadsheet, for whoever does the wages.
import browser { File }
import csv
import ../../src/pay { Statement }

// A star would stop a spreadsheet from adding up the counts, so a column marks the worked-out ones.
pub fn of(statement: Statement) -> File {
  var sheet = csv.Writer.for_people(',', [:general, :words, :words, :words])
  sheet.write_row(["Date", "Farm", "Shearer", "Mob", "Sheep", "Source", "Rate", "Pay"])
  for line in statement.lines {
    source: Text = if line.shorn.is_worked_out { "Worked out" } else { "Handed in" }
    sheet.write_row([
      "{line.date}",
      line.farm,
      line.shearer,
      line.mob,
      "{line.shorn.sheep}",
      source,
      "{line.rate}",
      "{line.pay()}",
    ])
  }

  // Excel needs the mark at the start to read names with accents.
  text: Text = "\u{feff}{sheet.take_text()}"
  File([text], "pay-{statement.period.from}-to-{statement.period.to}.csv")
}
