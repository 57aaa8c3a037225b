// The slider, and the other ways to choose the moment that's previewed.
import icons { Icon }
import locale
import time
import widgets/menus
import ./days { Zoom, percent_through }
import ./playhead
import ./rules/block { CalendarMoment }
import ./scrubber { Scrubber }
import ./wording { distance, local_day, local_midnight, when }

pub view TimeBar() {
  <section class="time-bar" aria-label="Preview time">
    <div class="time-controls">
      <Transport/>
      <Readout/>
      <Pager/>
    </div>
    <div class="chart-row">
      <span class="days-shown">
        "{locale.date(playhead.days.first, :month_and_day)} to {locale.date(playhead.days.last())}"
      </span>
      <Slider/>
    </div>
  </section>
}

view Transport() {
  play_label = if playhead.is_playing { "Pause" } else { "Play" }

  <div class="transport">
    <button
      class="ghost icon"
      aria-label="Previous change"
      data-tip="Previous change"
      disabled={playhead.previous is none}
      on.click={if playhead.previous is some(at) { playhead.go_to(at) }}
    >
      <Icon name={icons.skip_back}/>
    </button>
    <button
      class="icon play"
      aria-label={play_label}
      data-tip={play_label}
      on.click={playhead.play_or_pause()}
    >
      <Icon name={if playhead.is_playing { icons.pause } else { icons.play }}/>
    </button>
    <button
      class="ghost icon"
      aria-label="Next change"
      data-tip="Next change"
      disabled={playhead.next is none}
      on.click={if playhead.next is some(at) { playhead.go_to(at) }}
    >
      <Icon name={icons.skip_forward}/>
    </button>
  </div>
}

view Readout() {
  <div class="readout">
    <menus.Popover class="plain moment" popup_label="Go to a time" data-tip="Go to an exact time">
      view label() { {when(playhead.moment, playhead.today)} }
      <ExactTime/>
    </menus.Popover>
    if playhead.picked is some(at) {
      <small class="muted">
        "{distance(local_day(at), playhead.today)} · "
        <button class="link" on.click={playhead.go_to_now()}>"Back to now"</button>
      </small>
    } else {
      <small class="status success">"Right now"</small>
    }
  </div>
}

view ExactTime() {
  var typed: CalendarMoment? = CalendarMoment.of(playhead.moment.round_down(1m))

  fn go() {
    playhead.go_to(@typed else return)
    menus.close_popover()
  }

  <form on.submit={go()}>
    <label>"Preview at" <input type="datetime-local" required value={edit @typed}/></label>
    <button>"Go"</button>
  </form>
}

view Pager() {
  <div class="pager">
    <button
      class="ghost icon small"
      aria-label="Earlier"
      data-tip="Earlier"
      on.click={playhead.turn(-1)}
    >
      <Icon name={icons.chevron_left}/>
    </button>
    <div class="segmented" role="group" aria-label="Days shown">
      for zoom in Zoom.all {
        <button
          class="small"
          aria-pressed={zoom == playhead.days.zoom}
          on.click={playhead.set_zoom(zoom)}
        >
          {zoom.label}
        </button>
      }
    </div>
    <button
      class="ghost icon small"
      aria-label="Later"
      data-tip="Later"
      on.click={playhead.turn(1)}
    >
      <Icon name={icons.chevron_right}/>
    </button>
  </div>
}

view Slider() {
  <Scrubber
    class="axis zoom-{playhead.days.zoom.name}"
    on.mousedown.prevent={Window.focus("time-slider")}
  >
    <Marks/>
    <span class="knob" style.left="{percent_through(playhead.span, playhead.moment)}%"></span>
    <input
      id="time-slider"
      type="range"
      aria-label="Time"
      aria-valuetext={when(playhead.moment, playhead.today)}
      min="0"
      max={playhead.last_step}
      value={playhead.step}
      on.input={playhead.go_to(playhead.moment_of(value))}
    />
  </Scrubber>
}

view Marks() {
  for day in playhead.days.marks() key day {
    <span
      class="mark"
      class.monday={day == day.monday()}
      style.left="{percent_through(playhead.span, local_midnight(day))}%"
      aria-hidden="true"
    >
      <small>{mark_caption(day, playhead.days.zoom)}</small>
      "{day.day}"
    </span>
  }
}

table mark_caption(day: time.Date, zoom: Zoom) -> Text {
  _ | :week   => locale.date(day, :short_weekday)
  _ | :month  => locale.date(day, :short_weekday).first_chars(2)
  _ | :season => locale.date(day, :short_month)
}
