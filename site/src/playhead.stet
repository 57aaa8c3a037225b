// The moment that's being previewed, and the days around it that the chart shows.
import ./days { Days, Zoom }
import ./rules/timeline { changes }
import ./store
import ./wording { local_day }

// Playing takes one step of the slider this often.
const step_time = 25ms

pub var now = Clock.now()

// This is none while the preview follows the clock.
pub var picked: Moment? = none
pub var days = Days.around(local_day(Clock.now()), :month)
pub var is_playing = false

pub live minute = @now.round_down(1m)
pub live today = local_day(@now)
pub live moment = @picked else @now
pub live lineup = store.schedule.lineup(@moment)
pub live span = @days.span()

// Where the slider is, and where it ends.
pub live step = step_of(@moment)
pub live last_step = step_of(@span.until - 1ms)

pub live next = changes(store.schedule).first_where(change => change > @moment)
pub live previous = changes(store.schedule).last_where(change => change < @moment)

task follow_the_clock {
  loop {
    await sleep(Clock.now().round_down(1s) + 1s - Clock.now())
    @now = Clock.now()
    keep_in_sight()
  }
}

fn step_of(at: Moment) -> Int { (at - @span.from).ms() / @days.zoom.step.ms() }

pub fn moment_of(step: Int) -> Moment { @span.from + @days.zoom.step * step }

pub fn go_to(at: Moment) {
  @is_playing = false
  @picked = at
  keep_in_sight()
}

pub fn go_to_now() {
  @is_playing = false
  @picked = none
  keep_in_sight()
}

pub fn set_zoom(zoom: Zoom) { @days = Days.around(local_day(@moment), zoom) }

// Turns to the earlier or later days, and takes the playhead along.
pub fn turn(direction: Int) {
  offset = @moment - @span.from
  @days = @days.shifted(direction * @days.zoom.days)
  go_to(min(@span.from + offset, @span.until - 1m).round_down(1m))
}

fn keep_in_sight() {
  if not @span.has(@moment) { set_zoom(@days.zoom) }
}

pub fn play_or_pause() { @is_playing = not @is_playing }

task play {
  run while @is_playing

  if @step >= @last_step { @picked = @span.from }
  while @step < @last_step {
    @picked = moment_of(@step + 1)
    await sleep(step_time)
  }

  @is_playing = false
}
