// The order as a spreadsheet, for a teacher's own records.
import csv
import ../../src/results { Standing }

pub fn download(title: Str, standings: [Standing], emails: Map<Text, Text>) {
  var sheet =
    csv.Writer.for_people(',', [:general, :words, :general, :general, :general, :words, :words])
  sheet.write_row(["Place", "Writer", "Wins", "Comparisons", "Share of wins", "Piece", "Email"])
  for standing in standings {
    sheet.write_row([
      standing.place.map(place => "{place}") else "Unranked",
      standing.writer,
      "{standing.wins}",
      "{standing.comparisons}",
      standing.percent.map(percent => "{percent}%") else "",
      standing.text,
      emails.get(standing.writer_id) else "",
    ])
  }

  // Without the mark at its start, Excel garbles accented letters.
  Files.download(Files.from_bytes("{title}.csv", "text/csv", "\u{feff}{sheet.take_text()}"))
}
