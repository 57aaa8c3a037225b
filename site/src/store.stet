// The plan, which is saved in the browser. Other files change it only by the functions here.
import storage
import ./block { Block, Id }
import ./sample { sample_plan }
import ./wording { local_day, local_midnight }

var sample = sample_plan(local_midnight(local_day(Clock.now())))

live saved = storage.slot("plan", @sample)

pub live plan = @saved.value
pub live schedule = @plan.schedule()

pub fn move(id: Id, before: Id?) { @saved.change(plan => plan.stack.move(id, before)) }

pub fn put(block: Block) { @saved.change(plan => plan.stack.put(block)) }

pub fn remove(id: Id) { @saved.change(plan => plan.stack.remove(id)) }
