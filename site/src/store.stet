// The plan, which is saved in the browser. Other files change it only by the functions here.
import storage
import extra/undo
import ./rules/block { Block, Id }
import ./rules/paste { Paste }
import ./rules/plan { Plan, Profile }
import ./rules/schedule { Spots }
import ./sample { began_as_sample, new_sample_id, sample_plan }
import ./wording { local_day, local_midnight }

pub var sample = sample_plan(new_sample_id(), local_midnight(local_day(Clock.now())))

// Only `:unsent` outlasts a crash of the browser. The spare is where earlier builds keep the page,
// so it carries a page over from them, and is kept up to date in case one of them comes back.
live spare = storage.slot("plan", @sample, shows_notice: false)
live saved = storage.slot("plan", @spare.value, area: :unsent, on.outside_change: forget_history())

var history = undo.History<Plan>.new(200)

// Whether the latest step of the history is typing that hasn't finished.
var is_typing = false

pub live plan = @saved.value
pub live schedule = @plan.schedule()
pub live is_sample = began_as_sample(@plan) and @plan.profile.name == @sample.profile.name

pub live is_unreadable =
  (@saved.is_unreadable or @spare.is_unreadable) and @saved.found is none and @spare.found is none

pub live has_unstored_change = @saved.has_failed

pub live can_undo = @history.can_undo()
pub live can_redo = @history.can_redo()

// Another tab has changed the block to `latest`, or has removed it.
pub data Outdated { latest: Block? }

// `seen` is the block that this one was edited from, or none if it wasn't on the page. Returns the
// episodes that were given a start of their own, so that they stay on it.
pub fn put(block: Block, seen: Block?) -> List<Block> {
  now = Clock.now()
  change(plan => {
    latest = plan.stack.find(block.id)
    if latest != seen { fail Outdated { latest } }
    plan.stack.put(block, now)
  })
}

// Returns false if another tab has changed the blocks since the paste was worked out.
pub fn paste(shown: Paste) -> Bool { change(plan => shown.save_to(edit plan.stack)) }

pub fn remove(id: Id) { change(plan => plan.stack.remove(id)) }

pub fn move(id: Id, before: Id?) { change(plan => plan.stack.move(id, before)) }

// Takes in what other tabs have saved, in case this one was asleep.
pub fn read_again() { @saved.read_again() }

// Goes back to a backup of `seen`, which is the page as the maker agreed to change it. Returns
// false if another tab has saved something else since.
pub fn restore(backup: Plan, seen: Plan) -> Bool {
  require backup.id == seen.id

  change(plan => {
    if plan != seen { return false }
    plan.change_to(backup) catch _ { panic("a backup that clashes is never offered") }
    true
  })
}

pub fn has_work(page: Plan) -> Bool {
  // This is what lets a page be erased without asking, so it may overlook no block and no number.
  claim result
    or page.stack == @sample.stack
    or page.stack.blocks.is_empty() and page.stack.numbers.size == 0

  page != Plan { ..@sample, id: page.id } and page != Plan.empty(page.id)
}

// Erases `seen`, which is the page as the maker agreed to lose it. Returns false if another tab has
// saved something else since.
pub fn switch_to(other: Plan, seen: Plan) -> Bool {
  is_switched = @saved.change(plan => {
    if plan != seen { return false }
    plan = copy other
    true
  })

  @spare.set(@plan)

  // Another page has numbers of its own, so Undo can't cross from one to the other.
  forget_history()
  is_switched
}

pub fn set_spots(spots: Spots) { change(plan => plan.spots = spots) }

pub fn change_profile(make_change: pure fn(edit Profile)) {
  change(plan => make_change(edit plan.profile))
}

// Each key is saved, but they make one step for Undo until `finish_typing` is called.
pub fn retype_profile(make_change: pure fn(edit Profile)) {
  if @is_typing {
    _ = save(plan => make_change(edit plan.profile))
    return
  }

  // A key that changes nothing makes no step for the next ones to join.
  before = copy @plan.profile
  change_profile(make_change)
  @is_typing = @plan.profile != before
}

pub fn finish_typing() { @is_typing = false }

fn forget_history() {
  @history.clear()
  finish_typing()
}

// Makes a change to the newest saved plan, as one step for Undo.
fn change<R: Owned, E>(make_change: pure fn(edit Plan) -> R fails E) -> R fails E {
  (before, outcome) = save(make_change)
  finish_typing()
  if before != @plan { @history.record(before) }
  outcome
}

// Every change to the page is saved here. Returns the plan as it was, and the change's result.
fn save<R: Owned, E>(make_change: pure fn(edit Plan) -> R fails E) -> (Plan, R) fails E {
  done = @saved.change(plan => {
    before = copy plan
    (before, plan.apply(make_change))
  })

  @spare.set(@plan)
  done
}

pub fn undo_change() {
  var version = copy @plan
  if @history.undo(edit version) { revisit(version) }
}

pub fn redo_change() {
  var version = copy @plan
  if @history.redo(edit version) { revisit(version) }
}

// The version isn't saved as it is, since that would forget the numbers that were given out later.
fn revisit(version: Plan) {
  finish_typing()
  shown = @plan
  _ = save(plan => {
    // A tab that was asleep may not have heard of another's work yet, and mustn't erase it.
    if plan != shown { return }
    plan.change_to(version) catch _ { panic("two versions of one page disagree about a number") }
  })
}
