// What one pasted row comes to, going by who has its number.
import unicode
import ./block { Block, Id, Kind }
import ./sheet { PastedEpisode, Reading }
import ./stack { Stack }

// An episode that's to be added has only the row's start so far, and no end or Replaces.
pub type Outcome =
  | wrong(reason: Text)
  | new(Block)
  | put_back(Block)
  | new_address(Block)
  | unchanged
  | skipped

// A new episode's id is `id_base` plus its number.
pub fn outcome_of(reading: Reading, stack: Stack, puts_back: Bool, id_base: Id) -> Outcome {
  claim if reading is :mistaken(_) { result is :wrong(_) }
  claim if reading is :fine(it) { is_right_for(result, it, stack, puts_back) }

  pasted = match reading {
    :fine(it) => it
    :mistaken(reason) => return :wrong(reason)
  }

  PastedEpisode { number, title, address, starts } = pasted
  if stack.blocks.first_where(block => block.number == number) is some(owner) {
    if not has_title(owner, title) { return belongs_to(owner) }
    updated = with_address(owner, address)
    return if updated == owner { :unchanged } else { :new_address(updated) }
  }

  for id, taken in stack.numbers {
    if taken != number { continue }

    // The earliest builds kept a withdrawn episode's number, and nothing else of it.
    owner = stack.withdrawn.get(id) else return :wrong("Number {number} is taken for good.")
    if not has_title(owner, title) { return belongs_to(owner) }
    if not puts_back { return :skipped }
    return :put_back(Block { ..with_address(owner, address), starts, ends: none, replaces: none })
  }

  emoji = Kind.episode.emoji
  :new(Block { id: id_base + number, kind: :episode, number, title, emoji, address, starts })
}

spec fn is_right_for(
  outcome: Outcome,
  pasted: PastedEpisode,
  stack: Stack,
  puts_back: Bool,
) -> Bool {
  is_on_page = stack.blocks.any(block => block.number == pasted.number)
  match outcome {
    :wrong(_) => stack.numbers.any((_, taken) => taken == pasted.number)
      and not stack.blocks.any(block => is_named_by(block, pasted))
    :new(episode) => stack.numbers.all((_, taken) => taken != pasted.number)
      and (episode.number, episode.starts) == (some(pasted.number), pasted.starts)
      and (episode.title, episode.address) == (pasted.title, pasted.address)
    :put_back(episode) => puts_back
      and not is_on_page
      and stack.withdrawn.get(episode.id) is some(kept)
      and is_named_by(kept, pasted)
      and (episode.number, episode.title, episode.starts)
        == (kept.number, kept.title, pasted.starts)
    :new_address(episode) => not pasted.address.is_empty()
      and stack.blocks.any(
        it => is_named_by(it, pasted) and episode == Block { ..it, address: pasted.address }
      )
    :unchanged => stack.blocks.any(
      it => is_named_by(it, pasted) and (pasted.address.is_empty() or it.address == pasted.address)
    )
    :skipped => not puts_back
      and not is_on_page
      and any _, kept in stack.withdrawn { is_named_by(kept, pasted) }
  }
}

spec fn is_named_by(episode: Block, pasted: PastedEpisode) -> Bool {
  episode.number == pasted.number and has_title(episode, pasted.title)
}

pub fn Outcome.added(self) -> Block? {
  if self is :new(episode) | :put_back(episode) { episode } else { none }
}

fn has_title(episode: Block, title: Str) -> Bool {
  unicode.fold_full(episode.title) == unicode.fold_full(title)
}

fn belongs_to(owner: Block) -> Outcome {
  :wrong("Number {owner.number else 0} belongs to “{owner.title}”.")
}

fn with_address(episode: Block, address: Str) -> Block {
  if address.is_empty() { episode } else { Block { ..episode, address } }
}
