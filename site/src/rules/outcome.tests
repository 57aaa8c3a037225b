import json
import ./helpers { day, episode }

// Episode 1 is on the page, and episode 2 has been withdrawn.
fn judged(number: Int, title: Str, address: Str = "", puts_back: Bool = false) -> Outcome {
  var stack = Stack()
  stack.put(Block { ..episode(1, starts: 1), title: "Crème Straße" }, day(1))
  stack.put(Block { ..episode(2, starts: 2, ends: 3), emoji: "🍲", priority: :high }, day(1))
  stack.remove(2)
  outcome_of(:fine(PastedEpisode { number, title, address, starts: day(9) }), stack, puts_back, 100)
}

test "a free number makes an episode with the form's usual emoji and priority" {
  expect judged(3, "Pie")
    == :new(Block { id: 103, kind: :episode, number: 3, title: "Pie", emoji: "🎬", starts: day(9) })
}

test "a number that's taken needs its episode's title" {
  expect judged(1, "Creme Strasse") == :wrong("Number 1 belongs to “Crème Straße”.")
  expect judged(2, "Pie", puts_back: each(false, true))
    == :wrong("Number 2 belongs to “Episode 2”.")
}

test "an episode on the page takes an address that isn't blank, and nothing else" {
  expect judged(1, "CRÈME STRASSE", address: each("", "https://example.com/1")) == :unchanged
  expect judged(1, "crème straße", address: "https://a.b") == :new_address(Block {
    ..episode(1, starts: 1),
    title: "Crème Straße",
    address: "https://a.b",
  })
}

test "a withdrawn episode is skipped, or comes back with its words and without its old dates" {
  expect judged(2, "episode 2", address: "https://a.b") == :skipped
  back = Block { ..episode(2, starts: 9), emoji: "🍲", priority: :high }
  expect judged(2, "episode 2", puts_back: true) == :put_back(back)
  expect judged(2, "episode 2", address: "https://a.b", puts_back: true)
    == :put_back(Block { ..back, address: "https://a.b" })
}

test "a number that's on record without its episode isn't given out again" {
  stack = json.decode<Stack>(`{"numbers":[[9,4]]}`)
  reading = Reading.fine(PastedEpisode { number: 4, title: "Pie", address: "", starts: none })
  expect outcome_of(reading, stack, true, 100) == :wrong("Number 4 is taken for good.")
}
