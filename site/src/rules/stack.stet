// The blocks in page order, and the record of every episode number that has been given out.
import json { Json }
import ./block { Block, EpisodeNumber, Id, is_same_but_for_timing }
import ./removal { handovers_resume, keeps_times, remaining, standing_alone }
import ./runs { findable_from, has_unique_ids, run_of }
import ./staying_out { adding_delays_no_episode, is_given_its_start, keep_on_page, would_vanish }

pub type Stack {
  pub readonly blocks: List<Block> = [],
  pub readonly numbers: Map<Id, EpisodeNumber> = Map(),
  // Episodes that have been taken off the page. They keep their numbers, and can be put back.
  pub readonly withdrawn: Map<Id, Block> = Map(),
}
  // allow(slow-guard): It's one person's page, and a thousand blocks are checked in milliseconds.
  claim has_unique_ids(@blocks)
  // An episode keeps its number forever: each has the number that's on record for it, no number is
  // on record for two, and nothing ever changes or removes a record.
  claim every block in @blocks { @numbers.get(block.id) == block.number }
  claim every id, block in @withdrawn { is_on_record(block, id, @numbers) }
  // allow(slow-guard): There's one number for each episode, so this is as small as the blocks are.
  claim are_distinct(@numbers)
  claim every method { keeps_all(old @numbers, @numbers) }
  // Nothing ever loses an episode. If it's not on the page, it's there to be put back.
  claim every method {
    every id: Id {
      if has_episode(old self, id) { has_episode(self, id) }
    }
  }

pub spec fn has_episode(stack: Stack, id: Id) -> Bool {
  stack.withdrawn.has(id) or stack.blocks.any(block => block.id == id and block.kind == :episode)
}

spec fn is_on_record(block: Block, id: Id, numbers: Map<Id, EpisodeNumber>) -> Bool {
  block.id == id and block.kind == :episode and numbers.get(id) == block.number
}

spec fn are_distinct(numbers: Map<Id, EpisodeNumber>) -> Bool {
  every id, number in numbers {
    every other, other_number in numbers { id == other or number != other_number }
  }
}

spec fn keeps_all(before: Map<Id, EpisodeNumber>, after: Map<Id, EpisodeNumber>) -> Bool {
  every id, number in before { after.get(id) == number }
}

spec fn all_but(blocks: [Block], id: Id) -> [Block] { blocks.filter(block => block.id != id) }

pub Stack is Json

// A change was refused because it would have moved this number to another block, or taken it away.
pub data NumberClash { number: EpisodeNumber }

pub fn Stack.new() -> Stack { Stack {} }

pub fn Stack.find(self, id: Id) -> read Block? { @blocks.first_where(block => block.id == id) }

// The first free number after the highest on the page. Withdrawn episodes don't count toward the
// highest, so that one mistyped number doesn't throw off every later suggestion.
pub fn Stack.next_number(self) -> EpisodeNumber? {
  claim every _, number in @numbers { result != number }

  var candidate = (@blocks.filter_map(block => block.number).max() else 0) + 1
  while @numbers.any((_, taken) => taken == candidate) { candidate += 1 }
  EpisodeNumber.of(candidate)
}

// Puts a block's number on record, unless that would go against what's there.
fn record(edit numbers: Map<Id, EpisodeNumber>, id: Id, number: EpisodeNumber?) {
  if numbers.get(id) is some(own) {
    if own != number { fail NumberClash { number: own } }
  } else if number is some(wanted) {
    if numbers.any((_, taken) => taken == wanted) { fail NumberClash { number: wanted } }
    numbers[id] = wanted
  }
}

// Saves a block in its place, or at the top of the page if it's new. Returns the other episodes
// that it gave a start of their own, to keep them on the page.
pub fn Stack.put(edit self, block: Block, now: Moment) -> ignorable List<Block> {
  claim if fails { identical(self, old self) } else { @blocks.has(block) }
  claim every other in old @blocks {
    other.id == block.id or @blocks.has(other) or other.kind == :episode and other.starts is none
  }

  // No other episode that visitors can find now is taken away, so its video still leads somewhere.
  claim every episode in old @blocks {
    if episode.kind == :episode
        and episode.id != block.id
        and findable_from(episode, old @blocks) <= now {
      @blocks.any(it => it.id == episode.id and findable_from(it, @blocks) <= now)
    }
  }

  // Page order settles ties, so nothing else may move, and nothing else may appear.
  claim if succeeds and every other in old @blocks { other.id != block.id } {
    @blocks == [block] + old @blocks
  }

  // An edit rewrites just the episodes that it would otherwise take away.
  claim every position, other in old @blocks {
    if succeeds and other.id == block.id {
      edited = (old @blocks).with_item_at(position, block)
      @blocks.size == edited.size and every i, it in edited {
        if i != position and would_vanish(it, old @blocks, edited, now) {
          is_given_its_start(@blocks[i], it, old @blocks)
        } else {
          @blocks[i] == it
        }
      }
    }
  }

  // It returns every block that it rewrote, so that she can be told.
  claim if succeeds {
    every it: Block {
      result.has(it) == (@blocks.has(it) and it != block and not (old @blocks).has(it))
    }
  }

  // A new block is accepted if its number is free, and so is any edit that keeps the number.
  claim if every id, number in old @numbers { id != block.id and number != block.number } {
    never fails
  }

  claim if (old @blocks).any(other => other.id == block.id and other.number == block.number) {
    never fails
  }

  // A withdrawn episode can be put back, and then it's no longer listed as withdrawn.
  claim if (old @withdrawn).get(block.id) is some(kept) and kept.number == block.number {
    never fails
  }

  claim if succeeds { not @withdrawn.has(block.id) }
  claim every id, kept in old @withdrawn { id == block.id or @withdrawn.get(id) == kept }

  record(edit @numbers, block.id, block.number)
  _ = @withdrawn.swap_remove(block.id)
  position = @blocks.find_where(other => other.id == block.id) else {
    spec before = @blocks
    @blocks.insert(0, block)
    prove every it in before { findable_from(it, @blocks) <= findable_from(it, before) } by {
      adding_delays_no_episode(before, block, @blocks, it)
    }

    return []
  }

  var edited = copy @blocks
  edited[position] = block
  @blocks = keep_on_page(@blocks, edited, block.id, now)
  @blocks.filter(other => not edited.has(other))
}

// Gives some blocks new addresses, which does nothing to any block's times.
pub fn Stack.set_addresses(edit self, addresses: Map<Id, Text>) {
  claim identical(self, Stack { ..old self, blocks: @blocks })
  claim @blocks.size == old @blocks.size
  claim every position, block in old @blocks {
    @blocks[position] == Block { ..block, address: addresses.get(block.id) else block.address }
  }

  @blocks = @blocks.map(it => Block { ..it, address: addresses.get(it.id) else it.address })
}

// Takes a block off the page. The blocks that it handed over to and from are given the dates that
// they had in effect, so that tidying up neither reveals one early nor brings an old one back.
pub fn Stack.remove(edit self, id: Id) {
  claim not @blocks.any(block => block.id == id)
  claim if not (old @blocks).any(block => block.id == id) { identical(self, old self) }

  // The others stay, in the same order, and only their dates and Replaces can change.
  spec others = all_but(old @blocks, id)
  claim @blocks.size == others.size
  claim every position, block in @blocks { is_same_but_for_timing(block, others[position]) }

  // An episode is kept, with its number and its words, so that it can be put back.
  claim every block in old @blocks {
    if block.id == id and block.kind == :episode {
      @withdrawn.get(id) is some(kept) and is_same_but_for_timing(kept, block)
    }
  }

  claim every other, kept in old @withdrawn { other == id or @withdrawn.get(other) == kept }

  // The others keep their times, and an episode that's put back as it was kept has its own again.
  spec was = old @blocks
  claim every removed in was {
    every position, block in others {
      removed.id != id
        or keeps_times(block, run_of(block, was), run_of(@blocks[position], @blocks), removed)
    }
  }

  claim every block in was {
    if block.id == id and block.kind == :episode {
      @withdrawn.get(id) is some(kept) and run_of(kept, [kept] + @blocks) == run_of(block, was)
    }
  }

  // Every other episode can be found by its number at just the times that it could before.
  claim every position, block in others {
    block.kind != :episode or findable_from(@blocks[position], @blocks) == findable_from(block, was)
  }

  position = @blocks.find_where(block => block.id == id) else return
  proof all_but_ignores(@blocks, position)
  removed = @blocks[position]
  if removed.kind == :episode {
    @withdrawn[id] = standing_alone(removed, run_of(removed, @blocks))
  }

  @blocks = remaining(@blocks, position)
  proof handovers_resume(was, position, @blocks)
}

// Moves a block to just before another, or else to the end.
pub fn Stack.move(edit self, id: Id, before: Id?) {
  claim is_permutation(@blocks, old @blocks)
  claim identical(self, Stack { ..old self, blocks: @blocks })

  // The others keep their order, so no tie between two of them is settled differently.
  claim all_but(@blocks, id) == all_but(old @blocks, id)

  // It lands just before the one that's named, or last if that isn't among the others.
  claim every position, block in @blocks {
    if block.id == id {
      if before != id and @blocks.any(other => before == other.id) {
        @blocks.get(position + 1)?.id == before
      } else {
        position == @blocks.size - 1
      }
    }
  }

  position = @blocks.find_where(block => block.id == id) else return
  proof all_but_ignores(@blocks, position)
  moved = @blocks.remove(position)
  landing = @blocks.find_where(block => before == block.id) else @blocks.size
  @blocks.insert(landing, moved)
  proof all_but_ignores(@blocks, landing)
}

proof fn all_but_ignores(blocks: [Block], position: Size) {
  require position < blocks.size and has_unique_ids(blocks)
  claim all_but(blocks, blocks[position].id) == blocks.without(position)
}

// The episodes on the page that changing to another version would withdraw.
pub fn Stack.episodes_missing_from(self, version: Stack) -> List<Block> {
  claim every block: Block {
    result.has(block)
      == (@blocks.has(block)
        and block.kind == :episode
        and every other in version.blocks { other.id != block.id })
  }

  @blocks.filter(block => block.kind == :episode and version.find(block.id) is none)
}

// Takes the blocks of another version of this page, as Undo and opening a backup do. The numbers of
// both stay on record, so going back never frees one.
pub fn Stack.change_to(edit self, version: Stack) {
  claim if fails { identical(self, old self) } else { @blocks == version.blocks }

  // What was withdrawn then is kept as it was then, with the dates that it needs to be put back.
  claim every id, kept in version.withdrawn {
    if succeeds and version.find(id) is none { @withdrawn.get(id) == kept }
  }

  // An earlier version is accepted, unless an episode has since been given one of its links' ids.
  claim if keeps_all(version.numbers, old @numbers)
      and every block in version.blocks { (old @numbers).get(block.id) == block.number } {
    never fails
  }

  var numbers = @numbers
  for id, number in version.numbers {
    invariant are_distinct(numbers) and keeps_all(@numbers, numbers)
    invariant every done, kept in version.numbers { _rest.has(done) or numbers.get(done) == kept }

    record(edit numbers, id, number)
  }

  for done, block in version.blocks {
    invariant are_distinct(numbers) and keeps_all(@numbers, numbers)
    invariant keeps_all(version.numbers, numbers)
    invariant every earlier in version.blocks[..done] { numbers.get(earlier.id) == earlier.number }

    record(edit numbers, block.id, block.number)
  }

  withdrawn = withdrawn_by_change(self, version)
  self = Stack { blocks: version.blocks, numbers, withdrawn }
}

fn withdrawn_by_change(from: Stack, to: Stack) -> Map<Id, Block> {
  claim every id, block in result {
    is_on_record(block, id, from.numbers) or is_on_record(block, id, to.numbers)
  }

  claim every id: Id {
    if has_episode(from, id) and to.find(id) is none { result.has(id) }
  }

  claim every id, kept in to.withdrawn { to.find(id) is not none or result.get(id) == kept }

  newer = (from.withdrawn.values() + from.blocks).filter(block => not to.withdrawn.has(block.id))
  prove every id: Id {
    if has_episode(from, id) and not to.withdrawn.has(id) {
      newer.any(block => block.id == id and block.kind == :episode)
    }
  }

  known = to.withdrawn.values() + newer
  prove every block in known {
    block.kind != :episode
      or is_on_record(block, block.id, from.numbers)
      or is_on_record(block, block.id, to.numbers)
  }

  left_out = known.filter(block => block.kind == :episode and to.find(block.id) is none)
  prove every block in left_out {
    not to.withdrawn.has(block.id) or to.withdrawn.get(block.id) == block
  }

  prove every id, kept in to.withdrawn { to.find(id) is not none or left_out.has(kept) }
  prove every id: Id {
    if has_episode(from, id) and to.find(id) is none { left_out.any(block => block.id == id) }
  }

  Map.of(left_out, block => (block.id, block))
}
