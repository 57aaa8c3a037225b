// The chart's days as something to press. Every strip and the slider choose a time through this.
import ./playhead

// A browser takes a swipe for scrolling within its first 15 pixels, if it's going to.
const drag_distance = 16.0

// A finger or a pen is undecided at first, since it may be about to scroll. If it's then lifted, it
// was a tap only if a click follows. A browser sends none for a touch that stops a scroll.
type Press = undecided(PointerEvent) | dragging(id: Int) | lifted(PointerEvent)

// A tap, a sideways drag or the mouse moves the playhead. A swipe that scrolls leaves it alone.
pub view Scrubber(children: view(), ...div) {
  var press: Press? = none

  fn scrub(pointer: PointerEvent) {
    steps = pointer.x / pointer.width * F64(playhead.last_step + 1)
    playhead.go_to(playhead.moment_of(steps.round().to_int_clamped(0, playhead.last_step)))
  }

  fn begin(pointer: PointerEvent) {
    if pointer.button != 0 { return }
    @press = if pointer.touch or pointer.pen { :undecided(pointer) } else { :dragging(pointer.id) }
    follow(pointer)
  }

  fn follow(pointer: PointerEvent) {
    if @press is some(:undecided(first)) and has_gone_sideways(first, pointer) {
      @press = :dragging(pointer.id)
    }

    if @press is some(:dragging(id)) and id == pointer.id { scrub(pointer) }
  }

  fn lift(pointer: PointerEvent) {
    follow(pointer)
    @press = if @press is some(:undecided(_)) { :lifted(pointer) } else { none }
  }

  <div
    class="scrubber"
    role="presentation"
    on.pointerdown={begin(event)}
    on.pointermove={follow(event)}
    on.pointerup={lift(event)}
    on.pointercancel={@press = none}
    on.click={if @press is some(:lifted(tap)) { scrub(tap) }}
    ...
  >
    children()
  </div>
}

fn has_gone_sideways(first: PointerEvent, latest: PointerEvent) -> Bool {
  across = (latest.client_x - first.client_x).abs()
  latest.id == first.id and across > max(drag_distance, (latest.client_y - first.client_y).abs())
}
