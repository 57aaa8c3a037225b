// The gaps that are still to come, as a lane of the chart and as a list with a remedy for each.
import icons { Icon }
import locale
import ./chart { Bar, Track }
import ./editing
import ./playhead
import ./rules/gaps { Gap, Shortage, find_gaps }
import ./rules/schedule { Schedule }
import ./rules/span { Span, forever }
import ./rules/timeline { Timeline }
import ./store
import ./wording { span_words }

pub live ahead = find_gaps(Timeline(store.schedule, Span { from: playhead.minute, until: forever }))

pub view GapLane() {
  live here = @ahead.filter(gap => gap.span.has(playhead.moment))

  <div class="chart-row gap-lane">
    <span class="lane-name">
      <b>
        <span class="long">"Gaps"</span>
        <span class="short danger"><Icon name={icons.triangle_alert}/></span>
      </b>
      if @here.first() is some(gap) {
        <span class="gap-here long danger">{headline(gap.shortage, store.schedule)}</span>
      }
    </span>
    <Track>
      for i, gap in @ahead key i {
        span = gap.span.overlap(playhead.span)
        if not span.is_empty() {
          <Bar span={span} label={headline(gap.shortage, store.schedule)} class="hatched"/>
        }
      }
    </Track>
  </div>
}

pub view GapList() {
  if @ahead.is_empty() {
    <div class="empty">
      <h3>"No gaps ahead"</h3>
      <p>"Every top spot is filled from now on, and no replacement is late."</p>
    </div>
  }
  <ul class="list gaps" tabindex="-1">
    for i, gap in @ahead key i { <GapRow gap={gap}/> }
  </ul>
}

view GapRow(gap: Gap) {
  title = headline(gap.shortage, store.schedule)

  <li>
    <span class="sign"><Icon name={icons.triangle_alert}/></span>
    <div>
      <b>{title}</b>
      <small>{length_words(gap.span)} " " {span_words(gap.span, playhead.today)}</small>
    </div>
    <span class="row end">
      <button class="ghost small" on.click={playhead.go_to(gap.span.from)}>"Preview"</button>
      <button class="small" on.click={remedy(gap)}>{remedy_name(gap.shortage)}</button>
    </span>
  </li>
}

fn headline(shortage: Shortage, schedule: Schedule) -> Text {
  match shortage {
    :open_spots(count) if count == schedule.spots => "Nothing is featured"
    :open_spots(count) => "{count.with_noun("top spot is", "top spots are")} open"
    :no_episode => "No episode is current"
    :late_handover(replaced, replacement) => "“{schedule.blocks[replaced].name()}” leaves before “{schedule.blocks[replacement].name()}” starts"
  }
}

fn length_words(span: Span) -> Text {
  if span.until == forever { "For good," } else { "For {locale.duration(span.until - span.from)}," }
}

table remedy_name(shortage: Shortage) -> Str {
  :open_spots(_)       => "Add a link"
  :no_episode          => "Add an episode"
  :late_handover(_, _) => "Extend it"
}

fn remedy(gap: Gap) {
  match gap.shortage {
    :open_spots(_) => editing.fill(:link, gap.span)
    :no_episode => editing.fill(:episode, gap.span)
    :late_handover(replaced, _) => editing.extend(store.schedule.blocks[replaced], gap.span.until)
  }
}
