// Steps and questions that several page tests share.
import test_tabs { BrowserTab, css }

pub fn shown_time(tab: BrowserTab) -> Text { tab.texts(css(".moment"))[0] }

pub fn top_spots(tab: BrowserTab) -> List<Text> { tab.texts(css(".top-spots strong")) }

pub fn preview_at(tab: BrowserTab, local_time: Str) {
  tab.click(css(".moment"))
  tab.type("Preview at", local_time)
  tab.click("Go")
}

// What each bar in a part of the chart says of itself.
pub fn bars(tab: BrowserTab, row: Str) -> List<Text> {
  List.filled_by(
    tab.count(css("{row} .bar")),
    at => tab.name_of(css("{row} .bar:nth-child({at + 1})")),
  )
}

// Opens the editor for a new block, and gives it a title.
pub fn begin_block(tab: BrowserTab, kind: Str, title: Str) {
  tab.click("Add a block")
  tab.click(kind)
  tab.type("Title", title)
}

pub fn open_part(tab: BrowserTab, name: Str) { tab.click(css("[role=tab]", showing: name)) }
