// Answers a visitor's search. `search` in exported/follow_clock.js has to do the same.
import json { Json }
import unicode
import ./block { Block }
import ./query { Query, fold, read_query }
import ./runs { debut }
import ./schedule { Schedule }

const max_listed = 10

// The episodes, from the highest number down. Their titles are folded once, and not at each key.
pub type Index { pub readonly schedule: Schedule, pub readonly entries: List<IndexEntry> }
  claim @entries.map(entry => entry.position) == @schedule.episodes()
  claim every entry in @entries {
    entry.position < @schedule.blocks.size
      and entry.title == fold(@schedule.blocks[entry.position].title)
  }

pub data IndexEntry is Json { position: Size, title: Text }

pub fn Index.new(schedule: Schedule) -> Index {
  claim result.schedule == schedule

  entries = schedule.episodes()
    .map(position => IndexEntry { position, title: fold(schedule.blocks[position].title) })
  Index { schedule, entries }
}

// `more` counts the matches that aren't listed, and `offer` is there when nothing matches.
pub data Answer { listed: List<Size> = [], more: Size = 0, offer: Size? = none }

pub fn Index.search(self, query: Query, at: Moment) -> Answer {
  spec wanted = on_the_page(@schedule, at).filter(it => is_wanted(@schedule.blocks[it], query))
  claim result.listed == wanted[..min(wanted.size, 10)]
  claim result.more == wanted.size - result.listed.size
  claim if query is :blank or not wanted.is_empty() {
    result.offer is none
  } else {
    result.offer == on_the_page(@schedule, at).first()
  }

  if query is :blank { return Answer {} }
  proof finds_what_is_wanted(self, query, at)
  findable = @entries.filter(entry => @is_out(entry.position, at))
  matches = findable.filter(entry => @is_match(entry, query)).map(entry => entry.position)
  if matches.is_empty() { return Answer { offer: findable.first()?.position } }
  count = min(matches.size, max_listed)
  Answer { listed: matches[..count], more: matches.size - count }
}

// Lineup.shows says the same of an episode, but has to look through the whole archive.
fn Index.is_out(self, position: Size, at: Moment) -> Bool {
  claim if @schedule.episodes().has(position) { result == @schedule.lineup(at).shows(position) }

  debut(@schedule.blocks[position], @schedule.runs[position]) <= at
}

fn Index.is_match(self, entry: IndexEntry, query: Query) -> Bool {
  match query {
    :blank => false
    :number(wanted) => @schedule.blocks[entry.position].number == wanted
    :words(words) => words.all(word => entry.title.contains(word))
  }
}

// The episodes that are somewhere on the followers' page, from the highest number down.
spec fn on_the_page(schedule: Schedule, at: Moment) -> [Size] {
  schedule.episodes().filter(position => schedule.lineup(at).shows(position))
}

spec fn is_wanted(episode: Block, query: Query) -> Bool {
  (query is :number(some(number)) and episode.number == number)
    or (query is :words(words) and every word in words { fold(episode.title).contains(word) })
}

// Going through the entries gives the same episodes as going through the page and its titles.
proof fn finds_what_is_wanted(index: Index, query: Query, at: Moment) {
  spec schedule = index.schedule
  spec shown = on_the_page(schedule, at)
  spec wanted = shown.filter(it => is_wanted(schedule.blocks[it], query))
  spec findable = index.entries.filter(entry => index.is_out(entry.position, at))
  claim findable.map(entry => entry.position) == shown
  claim findable.filter(entry => index.is_match(entry, query)).map(entry => entry.position)
    == wanted

  filter_same(index.entries, it => index.is_out(it.position, at), it => shown.has(it.position))
  filter_same(schedule.episodes(), it => schedule.lineup(at).shows(it), it => shown.has(it))
  same_choice(index.entries, shown)
  prove findable.map(entry => entry.position) == shown
  filter_same(findable, it => index.is_match(it, query), it => wanted.has(it.position))
  filter_same(shown, it => is_wanted(schedule.blocks[it], query), it => wanted.has(it))
  same_choice(findable, wanted)
}

// Choosing among entries comes to the same as choosing among their positions.
proof fn same_choice(entries: [IndexEntry], chosen: [Size]) {
  claim entries.filter(entry => chosen.has(entry.position)).map(entry => entry.position)
    == entries.map(entry => entry.position).filter(it => chosen.has(it))

  if entries.size > 0 { same_choice(entries[..entries.size - 1], chosen) }
}

// These are the harms that must never happen, in terms of what the maker and the visitor typed.
pub proof fn a_search_gives_nothing_away(index: Index, typed: Str, at: Moment, position: Size) {
  spec answer = index.search(read_query(typed), at)

  require answer.listed.has(position) or answer.offer == position

  claim index.schedule.blocks[position].kind == :episode
  claim if index.schedule.blocks[position].starts is some(start) { start <= at }
}

pub proof fn a_number_never_gives_another_episode(index: Index, typed: Str, at: Moment) {
  spec digits = unicode.trim(typed).trim_prefix("#").bytes

  require not digits.is_empty() and digits.all(byte => '0' <= byte <= '9')

  claim every position in index.search(read_query(typed), at).listed {
    index.schedule.blocks[position].number is some(number) and digits.parse_digits(10) == number
  }
}

pub proof fn nobody_leaves_with_nothing(index: Index, query: Query, at: Moment, position: Size) {
  spec blocks = index.schedule.blocks

  require position < blocks.size and blocks[position].kind == :episode
  require index.schedule.lineup(at).shows(position) and query is not :blank

  spec answer = index.search(query, at)
  claim not answer.listed.is_empty()
    or (answer.offer is some(newest)
      and (blocks[newest].number else 0) >= (blocks[position].number else 0))
}
