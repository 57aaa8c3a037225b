// Answers a visitor's search. `search` in exported/follow_clock.js has to do the same.
import json { Json }
import ./query { Query, fold }
import ./runs { archived_from }
import ./schedule { Schedule }

const max_listed = 10

// The episodes, from the highest number down. Their titles are folded once, and not at each key.
pub type Index { pub readonly schedule: Schedule, pub readonly entries: List<Entry> }

pub data Entry is Json { position: Size, title: Text }

pub fn Index.new(schedule: Schedule) -> Index {
  entries = schedule.episodes()
    .map(position => Entry { position, title: fold(schedule.blocks[position].title) })
  Index { schedule, entries }
}

// `more` counts the matches that aren't listed, and `offer` is there when nothing matches.
pub data Answer { listed: List<Size> = [], more: Size = 0, offer: Size? = none }

pub fn Index.search(self, query: Query, at: Moment) -> Answer {
  if query is :blank { return Answer {} }
  findable = @entries.filter(entry => @is_out(entry.position, at))
  matches = findable.filter(entry => @is_match(entry, query)).map(entry => entry.position)
  if matches.is_empty() { return Answer { offer: findable.first()?.position } }
  count = min(matches.size, max_listed)
  Answer { listed: matches[..count], more: matches.size - count }
}

// Lineup.shows says the same of an episode, but has to look through the whole archive.
fn Index.is_out(self, position: Size, at: Moment) -> Bool {
  run = @schedule.runs[position]
  run.has(at) or archived_from(@schedule.blocks[position], run) <= at
}

fn Index.is_match(self, entry: Entry, query: Query) -> Bool {
  match query {
    :blank => false
    :number(wanted) => @schedule.blocks[entry.position].number == wanted
    :words(words) => words.all(word => entry.title.contains(word))
  }
}
