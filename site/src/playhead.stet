// The moment that's being previewed.

pub var now = Clock.now()

pub live moment = @now

task follow_the_clock {
  loop {
    await sleep(Clock.now().round_down(1s) + 1s - Clock.now())
    @now = Clock.now()
  }
}
