import ./block { Block }
import ./helpers { Few, Sketch, day, episode, link, sketched }
import ./query { read_query }

fn titled(number: Int, title: Str, starts: Int? = none) -> Block {
  Block { ..episode(number, starts: starts), title }
}

// The numbers that are listed, how many more there are, and the number that's offered.
fn found(blocks: [Block], typed: Str, on: Int = 1) -> (List<Int>, Int, Int?) {
  answer = Index(Schedule(blocks, 1)).search(read_query(typed), day(on))
  offer = answer.offer.map(position => blocks[position].id)
  (answer.listed.map(position => blocks[position].id), answer.more, offer)
}

test "a number is never looked for in a title, even if no episode has it" {
  long = "9".repeat(30)
  blocks = [titled(21, "12 folds"), titled(112, "0 and {long}"), link(12)]
  for typed in ["12", "#12", "0", long] { expect found(blocks, typed) == ([], 0, some(112)) }
}

test "an episode that hasn't started isn't matched, counted or offered" {
  blocks = [titled(9, "Soup"), titled(11, "Secret soup", starts: 5), titled(10, "Stew")]
  expect found(blocks, "soup") == ([9], 0, none)
  expect found(blocks, "secret") == ([], 0, some(10)) and found(blocks, "11") == ([], 0, some(10))
  expect found(blocks, "soup", on: 5) == ([11, 9], 0, none)
  expect found(blocks, "pie", on: 5) == ([], 0, some(11))
}

test "ten matches are all listed, and an eleventh is counted" {
  soups = List.filled_by(11, at => titled(at + 1, "Soup"))
  expect found(soups[..10], "soup") == ([10, 9, 8, 7, 6, 5, 4, 3, 2, 1], 0, none)
  expect found(soups, "soup") == ([11, 10, 9, 8, 7, 6, 5, 4, 3, 2], 1, none)
}

test "a page with no episodes has none to offer" {
  expect found([link(1)], "link") == ([], 0, none)
}

// The plain spellings were worked out by hand, so that the model needs no folding.
table Word | written: Str | plain: Str {
  pho      | "Phở"        | "pho"
  photo    | "PHOTO"      | "photo"
  hot      | "hot"        | "hot"
  mums     | "Mum’s"      | "mum's"
  dot      | "."          | "."
}

data Dish { timing: Sketch, words: List<Word>, is_link: Bool }

test "a search for words agrees with a plain model" (
  dishes: List<Dish>,
  words: List<Word>,
  on: Few,
) {
  blocks = sketched(dishes.map(dish => dish.timing)).map(block => {
    dish = dishes[block.id - 1]
    named = Block { ..block, title: dish.words.map(word => word.written).join(" "), note: "Phở" }
    if dish.is_link { named } else { Block { ..named, kind: :episode, number: block.id } }
  })

  lineup = Schedule(blocks, 1).lineup(day(on))
  var out = List<Int>(), matches = List<Int>()
  for at, dish in reverse dishes {
    if dish.is_link or not lineup.shows(at) { continue }
    out.push(at + 1)
    if words.all(word => dish.words.any(it => it.plain.contains(word.plain))) {
      matches.push(at + 1)
    }
  }

  if words.is_empty() { (out, matches) = ([], []) }
  more = max(matches.size - 10, 0)
  offer = if matches.is_empty() { out.first() } else { none }
  matches.truncate(10)
  expect found(blocks, words.map(word => word.plain).join(" "), on: on) == (matches, more, offer)
}
