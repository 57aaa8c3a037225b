import messages
import ./helpers { day }

// The maker is five hours behind UTC.
with Intl = messages.English { offset: -5h }

fn fine(
  number: EpisodeNumber,
  title: Str,
  address: Str = "",
  starts: CalendarMoment? = none,
) -> Reading {
  :fine(PastedEpisode { number, title, address, starts })
}

fn readings(pasted: Str) -> List<Reading> { read_sheet(pasted).rows.map(row => row.reading) }

fn reasons(pasted: Str) -> List<Text> {
  readings(pasted).map(reading => if reading is :mistaken(reason) { reason } else { "" })
}

fn refusal(pasted: Str) -> Text {
  _ = read_sheet(pasted) catch e { return e.message }
  ""
}

test "columns are found in any order and capitals, and the others are named" {
  pasted = """
    Title,number,STARTS,Views, Address ,,
    "Rice, fried",#2,2027-03-08 18:00,900,example.com/2,,x
    Soup,1,2027-03-01
    """
  expect read_sheet(pasted).ignored == ["Views", "column 7"]
  expect readings(pasted) == [
    fine(2, "Rice, fried", address: "https://example.com/2", starts: day(8) + 23h),
    fine(1, "Soup", starts: day(1) + 5h),
  ]
}

test "the heading alone decides between tabs and commas" {
  expect readings("Number\tTitle\n1\tRice, fried") == [fine(1, "Rice, fried")]
  expect readings("\t\nNumber,Title\n1,Rice\tfried") == [fine(1, "Rice\tfried")]
  expect readings("\"Views\nso far\"\tNumber\tTitle\n9\t1\tSoup") == [fine(1, "Soup")]
  expect readings("\u{feff}\"Number\",\"Title\"\r\n\"1\",\"Soup\"\r\n") == [fine(1, "Soup")]
}

test "quotes are read as a spreadsheet writes them" {
  pasted = "Number\tTitle\n1\t12\" pizza\n2\t\"Chef\" knife\n3\t \"A \"\"b\"\"\r\nc\" "
  expect readings(pasted)
    == [fine(1, "12\" pizza"), fine(2, "\"Chef\" knife"), fine(3, "A \"b\" c")]
}

test "blank rows and outer spaces are ignored, and rows keep the spreadsheet's numbers" {
  sheet = read_sheet("\n \nNumber,Title\n 1 ,\"Two\nlines\"\n\n , \n#02,\u{a0}Rice \n\n")
  expect sheet.rows.map(row => (row.place, row.name)) == [(2, "#1 Two lines"), (5, "#2 Rice")]
}

test "a number is only read as 12 or #12" {
  typed = each("", "0", "1000000", "+12", "-1", "1.0", "1 2", "##12", "# 12", "12a", "9".repeat(30))
  expect reasons("Number,Title\n{typed},Soup")
    == ["Use a whole number from 1 to 999,999, written as 12 or #12."]
  expect readings("Number,Title\n#999999,Soup") == [fine(999_999, "Soup")]
}

test "a row follows the form's rules" {
  pasted = """
    Number,Title,Address,Starts
    1, ,,
    2,Rice,javascript:alert(1),
    3,Pie,,3/8/2027
    4,Stew,,1969-12-31
    5,Buns,,9999-12-31 23:00
    """
  expect reasons(pasted) == [
    "Give it a title.",
    "Enter a web address, such as example.com/shop.",
    "Use a real date, written as 2027-03-08 18:00 or 2027-03-08.",
    "Use a date from 1970 to 9999.",
    "Use a date from 1970 to 9999.",
  ]
}

test "a number in two rows makes both wrong, even if one has another mistake" {
  expect reasons("Number,Title\n7,Soup\n8,Pie\n#07,")
    == ["Number 7 is also in row 4.", "", "Number 7 is also in row 2."]
}

test "a title that a comma has cut isn't taken short" {
  expect reasons("Number,Title\n1,Soup,,\n2,Rice, fried").map(it => it.cut('.').0)
    == ["", "It has more cells than there are headings"]
}

test "a paste that can't be read at all says why" {
  expect refusal(each("", ",\n", "Number,Title\n\n"))
    == "Paste a heading row, and some rows under it."
  expect refusal("1,Soup\n2,Rice") == "The first row needs the headings Number and Title."
  expect refusal("Number,Title,title\n1,A,B") == "More than one column has the heading Title."
  expect refusal("\nNumber,Title\n1,Soup\n2,\"Rice\n3,Pie")
    == "Row 3 can’t be read, since a quote isn't closed."
}

test "2,000 rows are read, however many are blank, and 2,001 are refused" {
  pasted = "Number,Title\n" + List.filled_by(2000, it => "{it + 1},Dish\n\n").join("")
  expect read_sheet(pasted).rows.size == 2000
  expect refusal(pasted + "2001,Dish") == "You can paste up to 2,000 rows at a time."
}

test "any titles that a spreadsheet writes read back" (titles: List<Text>, has_tabs: Bool) {
  var writer = csv.Writer.for_programs(if has_tabs { '\t' } else { ',' })
  writer.write_row(["Title", "Number"])
  writer.write_row(["Soup", "999"])
  for i, title in titles { writer.write_row(["({title})", "{1000 + i}"]) }
  expect readings(writer.take_text())[1..] == List.filled_by(titles.size, i => {
    fine(1000 + i, "({titles[i].replace("\r\n", " ").replace("\n", " ")})")
  })
}
