// Everything that the maker has set up. It's what the browser saves, and what a backup holds.
import json { Json }
import ./block { Id }
import ./schedule { Schedule, Spots }
import ./stack { Stack, has_episode }

pub table Theme | label: Str {
  peach         | "Peach"
  matcha        | "Matcha"
  lagoon        | "Lagoon"
  paper         | "Paper"
  midnight      | "Midnight"
}

// `photo` is a small JPEG, which takes the place of the emoji.
pub data Profile {
  name: Text = "",
  bio: Text = "",
  emoji: Text = "👋",
  photo: List<u8>? = none,
  theme: Theme = :peach,
}

// `id` tells a backup of this page from a backup of another. No field has a default, so that some
// other JSON file can't pass for an empty plan.
pub data Plan { id: Int, profile: Profile, spots: Spots, stack: Stack }

pub Plan is Json

pub fn Plan.empty(id: Int) -> Plan { Plan { id, profile: Profile {}, spots: 3, stack: Stack() } }

pub fn Plan.schedule(self) -> Schedule {
  claim result.blocks == @stack.blocks and result.spots == @spots

  Schedule(@stack.blocks, @spots)
}

// Makes a change. Each one that the builder has is proved to leave this the same page, with all of
// its episodes and their numbers.
pub fn Plan.apply<R, E>(edit self, make_change: pure fn(edit Plan) -> R fails E) -> R fails E {
  claim @id == old @id
  claim every id, number in old @stack.numbers { @stack.numbers.get(id) == number }
  claim every id: Id {
    if has_episode(old @stack, id) { has_episode(@stack, id) }
  }

  make_change(edit self)
}

// Becomes another version of the same page, without forgetting any episode's number.
pub fn Plan.change_to(edit self, version: Plan) {
  claim every id, number in old @stack.numbers { @stack.numbers.get(id) == number }
  claim if fails {
    identical(self, old self)
  } else {
    (@stack.blocks, @profile, @spots) == (version.stack.blocks, version.profile, version.spots)
  }

  @stack.change_to(version.stack)
  @profile = version.profile
  @spots = version.spots
}

pub fn Profile.heading(self) -> Text {
  if @name.is_blank() { "My links" } else { @name }
}
