// The order as a spreadsheet, for a teacher's own records.
import csv
import ../../src/results { Standing }
import ./result_rows { Redraft }

data Column { heading: Text, format: csv.ColumnFormat, cells: List<Text> }

fn Column.new(heading: Str, format: csv.ColumnFormat, take cells: List<Text>) -> Column {
  Column { heading, format, cells }
}

pub fn download(title: Str, standings: [Standing], emails: Map<Text, Text>) {
  save(title, standings.size, [
    Column("Place", :general, standings.map(place_of)),
    Column("Writer", :words, standings.map(it => it.writer)),
    Column("Wins", :general, standings.map(it => "{it.wins}")),
    Column("Comparisons", :general, standings.map(it => "{it.comparisons}")),
    Column("Share of wins", :general, standings.map(share_of)),
    Column("Piece", :words, standings.map(it => it.text)),
    Column("Email", :words, standings.map(it => emails.get(it.writer_id) else "")),
  ])
}

pub fn download_redrafts(title: Str, redrafts: [Redraft], emails: Map<Text, Text>) {
  save(title, redrafts.size, [
    Column("Place by improvement", :general, redrafts.map(it => place_of(it.second))),
    Column("Writer", :words, redrafts.map(it => it.second.writer)),
    Column("Second preferred", :general, redrafts.map(it => "{it.second.wins}")),
    Column("Verdicts", :general, redrafts.map(it => "{it.second.comparisons}")),
    Column("Share", :general, redrafts.map(it => share_of(it.second))),
    Column("Place in first task", :general, redrafts.map(it => place_of(it.first))),
    Column("First draft", :words, redrafts.map(it => it.first.text)),
    Column("Second draft", :words, redrafts.map(it => it.second.text)),
    Column("Email", :words, redrafts.map(it => emails.get(it.second.writer_id) else "")),
  ])
}

fn place_of(standing: Standing) -> Text { standing.place.map(place => "{place}") else "Unranked" }

fn share_of(standing: Standing) -> Text { standing.percent.map(percent => "{percent}%") else "" }

fn save(title: Str, row_count: Size, columns: [Column]) {
  var sheet = csv.Writer.for_people(',', columns.map(it => it.format))
  sheet.write_row(columns.map(it => it.heading))
  for row in 0..row_count { sheet.write_row(columns.map(it => it.cells[row])) }

  // Without the mark at its start, Excel garbles accented letters.
  Files.download(Files.from_bytes("{title}.csv", "text/csv", "\u{feff}{sheet.take_text()}"))
}
