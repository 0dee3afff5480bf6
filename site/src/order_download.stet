// The order as a spreadsheet, for a teacher's own records.
import csv
import ../../src/results { Standing }
import ./redraft_table { Redraft }

pub fn download(title: Str, standings: [Standing], emails: Map<Text, Text>) {
  var sheet =
    csv.Writer.for_people(',', [:general, :words, :general, :general, :general, :words, :words])
  sheet.write_row(["Place", "Writer", "Wins", "Comparisons", "Share of wins", "Piece", "Email"])
  for standing in standings {
    sheet.write_row([
      place_of(standing),
      standing.writer,
      "{standing.wins}",
      "{standing.comparisons}",
      share_of(standing),
      standing.text,
      emails.get(standing.writer_id) else "",
    ])
  }

  save(title, sheet)
}

pub fn download_redrafts(title: Str, redrafts: [Redraft], emails: Map<Text, Text>) {
  var sheet = csv.Writer.for_people(',', [
    :general, :words, :general, :general, :general, :general, :words, :words, :words,
  ])
  sheet.write_row([
    "Place by improvement",
    "Writer",
    "Second preferred",
    "Verdicts",
    "Share",
    "Place in first task",
    "First draft",
    "Second draft",
    "Email",
  ])

  for redraft in redrafts {
    (first, second) = (redraft.first, redraft.second)
    sheet.write_row([
      place_of(second),
      second.writer,
      "{second.wins}",
      "{second.comparisons}",
      share_of(second),
      place_of(first),
      first.text,
      second.text,
      emails.get(second.writer_id) else "",
    ])
  }

  save(title, sheet)
}

fn place_of(standing: Standing) -> Text { standing.place.map(place => "{place}") else "Unranked" }

fn share_of(standing: Standing) -> Text { standing.percent.map(percent => "{percent}%") else "" }

fn save(title: Str, take sheet: csv.Writer) {
  // Without the mark at its start, Excel garbles accented letters.
  Files.download(Files.from_bytes("{title}.csv", "text/csv", "\u{feff}{sheet.take_text()}"))
}
