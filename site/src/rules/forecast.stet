// What a block's dates and priority will come to, among all the other blocks.
import ./block { Block }
import ./plan { Plan }
import ./span { Span, forever }
import ./timeline { Timeline }

// How much of a block's remaining run it spends in a top spot.
pub type Share = throughout | partly | crowded_out | already_over

pub data Forecast { run: Span, share: Share }

// Returns none if the block couldn't be saved.
pub fn forecast(plan: Plan, block: Block, now: Moment) -> Forecast? {
  var proposed = copy plan
  proposed.stack.put(block, now) catch _ { return none }
  schedule = proposed.schedule()
  position = try schedule.blocks.find_where(other => other.id == block.id)
  run = schedule.runs[position]
  ahead = run.overlap(Span { from: now, until: forever })
  in_top = Timeline(schedule, ahead).stays(position, :top)
  share: Share = if ahead.is_empty() {
    :already_over
  } else if in_top.is_empty() {
    :crowded_out
  } else if in_top == [ahead] {
    :throughout
  } else {
    :partly
  }

  Forecast { run, share }
}
