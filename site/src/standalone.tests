import ./rules/helpers { day, episode, link, stack_of }

fn page_of(blocks: [Block], profile: Profile = Profile {}) -> Text {
  standalone_page(Plan { id: 1, profile, spots: 1, stack: stack_of(blocks) }, day(5))
}

fn between(text: Str, start: Str, end: Str) -> Str {
  (text.cut_text(start).1 else "").cut_text(end).0
}

test "the timetable has each stay, in milliseconds" {
  page = page_of([link(1, starts: 1, ends: 2), episode(7, starts: 1, ends: 3)])
  expect between(page, `id="timetable">`, "</script>")
    == [
      `{"top":[{"tile":0,"spans":[[1803859200000,1803945600000]]},`,
      `{"tile":1,"spans":[[1803945600000,1804032000000]]}],`,
      `"more":[{"tile":1,"spans":[[1803859200000,1803945600000]]}],`,
      `"archive":[{"tile":1,"spans":[[1804032000000,253402300800000]]}]}`,
    ].join("")
}

test "the index has each episode's folded title, from the highest number down" {
  page = page_of([Block { ..episode(7), title: "Phở </script>" }, link(1), episode(12, starts: 9)])
  expect between(page, `id="index">`, "</script>")
    == `[{"position":2,"title":"episode 12"},{"position":0,"title":"pho \u003c/script\u003e"}]`
}

test "without scripts, only what has started and will never leave is offered" {
  blocks = [
    link(1),
    link(2, ends: 9),
    link(3, starts: 9),
    episode(4, ends: 2),
    episode(5, starts: 9),
  ]
  offered = between(page_of(blocks), `<ul class="more-links">`, "</ul>")
  expect blocks.filter(block => offered.contains(block.title)).map(block => block.id) == [1, 4]
}

test "nothing that the maker types, or a backup holds, can become markup or a script" {
  attack = `"></template></script><img src=x onerror=alert(1)>`
  block = Block {
    ..link(1),
    title: attack,
    note: attack,
    emoji: attack,
    address: "javascript:alert(1)",
  }

  page = page_of([block], profile: Profile { name: attack, bio: attack, emoji: attack })
  expect not page.contains("<img") and not page.contains("javascript:")
  expect page.contains("&lt;img")
}
