// Reads the rows that were copied from a spreadsheet. Nothing here depends on the page.
import csv
import unicode
import ./block { CalendarMoment, EpisodeNumber, date_advice }
import ./form { Form }
import ./local_time { LocalTime }

pub const max_rows = 2000

// `ignored` names the columns that aren't used.
pub data Sheet { rows: List<Row>, ignored: List<Text> }

// `place` is the row's number, counting the heading as 1. `name` is its number and title as typed.
pub data Row { place: Int, name: Text, reading: Reading }
pub type Reading = fine(PastedEpisode) | mistaken(reason: Text)

pub data PastedEpisode {
  number: EpisodeNumber,
  title: Text,
  address: Text,
  starts: CalendarMoment?,
}

// Why none of the rows can be used.
pub data Unreadable { message: Text }

data Cells { place: Int, texts: List<Text> }
data Columns { number: Size, title: Size, address: Size?, starts: Size?, count: Size }
data Mistake { reason: Text }

pub fn read_sheet(pasted: Str) -> Sheet {
  all = split(pasted, separator_of(pasted))
  if all.size < 2 {
    fail Unreadable { message: "Paste a heading row, and some rows under it." }
  }

  (heading, body) = (all[0], all[1..])
  columns = columns_of(heading)
  var places = Map<EpisodeNumber, List<Int>>()
  for cells in body {
    if read_number(cells.at(columns.number)) is some(number) {
      places.get_or_insert(number, []).push(cells.place)
    }
  }

  Sheet {
    rows: body.map(cells => read_row(cells, columns, places)),
    ignored: ignored_names(heading, body, columns),
  }
}

fn Cells.at(self, column: Size?) -> Text { @texts.get(column else return "") else "" }

// The heading is the first row that isn't blank. It can have a line break in a quoted cell.
fn separator_of(pasted: Str) -> csv.Separator {
  var reader = csv.reader(repaired(pasted, '\t'), '\t')
  while (reader.next() catch _ { false }) {
    if not reader.row.all(cell => tidy(cell).is_empty()) {
      return if reader.row.size > 1 { '\t' } else { ',' }
    }
  }

  ','
}

// A spreadsheet doesn't quote a title such as 12" pizza when it's copied with tabs.
fn repaired(pasted: Str, separator: csv.Separator) -> Text {
  csv.repair(pasted, separator, csv.Leniency { quotes: :allow_stray, trim_around_quotes: true })
}

// The rows that aren't blank, beginning with the heading.
fn split(pasted: Str, separator: csv.Separator) -> List<Cells> {
  text = repaired(pasted, separator)
  var reader = csv.reader(text, separator), rows = List<Cells>(), above_heading = 0
  loop {
    has_row = reader.next() catch e {
      place = if rows.is_empty() { 1 } else { reader.row_number - above_heading }
      fail Unreadable { message: "Row {place} can’t be read, since {e.kind.message()}." }
    }

    if not has_row { return rows }
    texts = reader.row.map(tidy)
    if texts.all(cell => cell.is_empty()) { continue }
    if rows.is_empty() { above_heading = reader.row_number - 1 }
    if rows.size > max_rows {
      fail Unreadable { message: "You can paste up to {max_rows.with_commas()} rows at a time." }
    }

    rows.push(Cells { place: reader.row_number - above_heading, texts })
  }
}

// The form's fields can't hold a line break.
fn tidy(cell: Str) -> Text { unicode.trim(cell).lines().join(" ") }

fn columns_of(heading: Cells) -> Columns {
  missing = Unreadable { message: "The first row needs the headings Number and Title." }
  Columns {
    number: column_named(heading, "Number") else fail missing,
    title: column_named(heading, "Title") else fail missing,
    address: column_named(heading, "Address"),
    starts: column_named(heading, "Starts"),
    count: heading.texts.size,
  }
}

fn column_named(heading: Cells, name: Str) -> Size? {
  if heading.texts.count(text => text.equals_no_case_ascii(name)) > 1 {
    fail Unreadable { message: "More than one column has the heading {name}." }
  }

  heading.texts.find_where(text => text.equals_no_case_ascii(name))
}

// A column with no heading goes by its position, unless there's nothing in it.
fn ignored_names(heading: Cells, body: [Cells], columns: Columns) -> List<Text> {
  used: List<Size?> = [columns.number, columns.title, columns.address, columns.starts]
  var names = List<Text>()
  for column, name in heading.texts {
    if used.has(column) { continue }
    if not name.is_empty() {
      names.push(name)
    } else if body.any(cells => not cells.at(column).is_empty()) {
      names.push("column {column + 1}")
    }
  }

  names
}

fn read_number(cell: Str) -> EpisodeNumber? {
  EpisodeNumber.of(try (cell.strip_prefix("#") else cell).bytes.parse_digits(10))
}

// `places` has the rows that each number is in.
fn read_row(cells: Cells, columns: Columns, places: Map<EpisodeNumber, List<Int>>) -> Row {
  typed = cells.at(columns.number)
  number = if read_number(typed) is some(it) { "#{it}" } else { typed }
  reading = Reading.fine(read_episode(cells, columns, places)) catch e {
    Reading.mistaken(e.reason)
  }

  Row { place: cells.place, name: "{number} {cells.at(columns.title)}".trim(), reading }
}

fn read_episode(
  cells: Cells,
  columns: Columns,
  places: Map<EpisodeNumber, List<Int>>,
) -> PastedEpisode {
  number = read_number(cells.at(columns.number))
    else fail Mistake { reason: "Use a whole number from 1 to 999,999, written as 12 or #12." }
  if places.get(number)?.first_where(place => place != cells.place) is some(other) {
    fail Mistake { reason: "Number {number} is also in row {other}." }
  }

  if cells.texts.find_last_where(text => not text.is_empty()) is some(last)
      and last >= columns.count {
    fail Mistake {
      reason: "It has more cells than there are headings. A cell with a comma needs quotes around it.",
    }
  }

  form = Form {
    id: 0,
    kind: :episode,
    number,
    title: cells.at(columns.title),
    address: cells.at(columns.address),
  }

  block = form.to_block() catch problem { fail Mistake { reason: problem.message } }
  PastedEpisode {
    number,
    title: block.title,
    address: block.address,
    starts: read_start(cells.at(columns.starts)),
  }
}

fn read_start(cell: Str) -> CalendarMoment? {
  if cell.is_empty() { return none }
  local = LocalTime.read(cell)
    else fail Mistake { reason: "Use a real date, written as 2027-03-08 18:00 or 2027-03-08." }
  local.to_moment() else fail Mistake { reason: date_advice }
}
