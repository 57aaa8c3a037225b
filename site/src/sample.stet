// The page that a first visit opens with. Its dates are counted from today, so there's always
// something behind and something ahead, including a few gaps to find.
import ./rules/block { Block, Id }
import ./rules/plan { Plan, Profile }
import ./rules/stack { Stack }

// Each copy of the sample may grow into a page of its own, so each has its own id. Other pages'
// ids are above zero.
pub fn new_sample_id() -> Int { -Random.below(1 << 50) }

pub fn began_as_sample(plan: Plan) -> Bool { plan.id <= 0 }

pub fn sample_plan(id: Int, midnight: Moment) -> Plan {
  var stack = Stack()
  for block in reverse news(midnight) + episodes(midnight) + links(midnight) {
    stack.put(block, midnight) catch _ { panic("the sample repeats an episode number") }
  }

  profile = Profile {
    name: "Noor’s Tiny Kitchen",
    bio: "Sixty-second dinners on two burners.",
    emoji: "🍜",
  }

  Plan { ..Plan.empty(id), profile, stack }
}

fn news(midnight: Moment) -> List<Block> {
  [
    Block {
      id: 1,
      kind: :announcement,
      emoji: "📣",
      title: "Supper club pop-up",
      note: "Forty seats, and no bookings. Come hungry!",
      starts: midnight + 24h * 2 + 12h,
      ends: midnight + 24h * 5 + 22h,
      priority: :urgent,
    },
    Block {
      id: 2,
      kind: :countdown,
      emoji: "⏳",
      title: "My cookbook is coming",
      starts: midnight - 24h * 2 + 10h,
      ends: midnight + 24h * 9 + 10h,
      priority: :high,
    },
    Block {
      ..link(3, "📕", "Order the cookbook", "book"),
      note: "The first 500 copies are signed.",
      ends: midnight + 24h * 21,
      priority: :high,
      replaces: 2,
    },
  ]
}

fn episodes(midnight: Moment) -> List<Block> {
  evening = midnight + 18h
  [
    Block {
      ..episode(43, "🥗", "Crispy rice salad", evening + 24h * 14),
      ends: evening + 24h * 19,
    },
    Block { ..episode(42, "🍅", "One-pan gnocchi", evening + 24h * 4), ends: evening + 24h * 11 },
    episode(41, "🌶️", "Midnight chili noodles", evening - 24h * 3),
    episode(40, "🥟", "Freezer dumplings", evening - 24h * 10),
    Block { ..episode(39, "🍳", "Eggs in a hurry", evening - 24h * 17), replaces: none },
  ]
}

fn links(midnight: Moment) -> List<Block> {
  [
    Block { ..link(4, "🏷️", "20% off my skillet", "skillet"), ends: midnight + 24h * 7 },
    Block { ..link(5, "💌", "Recipes by email", "letter"), priority: :low },
    Block { ..link(6, "🔪", "What’s in my kitchen", "kit"), priority: :low },
  ]
}

fn link(id: Id, emoji: Str, title: Str, path: Str) -> Block {
  Block { id, kind: :link, emoji, title, address: "https://example.com/{path}" }
}

// Each episode replaces the one before it.
fn episode(number: Int, emoji: Str, title: Str, starts: Moment) -> Block {
  Block {
    ..link(number, emoji, title, "{number}"),
    kind: :episode,
    number,
    starts,
    replaces: number - 1,
  }
}
