// The chart of who holds each top spot, and the parts that any row of the chart is drawn from.
import ./days { percent_through }
import ./playhead
import ./rules/block { Block }
import ./rules/span { Span }
import ./rules/timeline { Timeline }
import ./scrubber { Scrubber }
import ./store
import ./wording { when }

pub live timeline = Timeline(store.schedule, playhead.span)

pub view SpotLanes() {
  <section class="lanes" aria-label="Top spots">
    for spot in 0..store.schedule.spots {
      <div class="chart-row spot-{spot + 1}">
        <span class="lane-name">
          <b><span class="long">"Top spot "</span>"{spot + 1}"</b>
          match playhead.lineup.top.get(spot) {
            some(position) => <span class="holder long">
              {store.schedule.blocks[position].name()}
            </span>
            none => <span class="holder long danger">"Open"</span>
          }
        </span>
        <Track>
          for i, (span, block) in holders(@timeline, spot) key i {
            <Bar span={span} label={block.name()} class="stay-top kind-{block.kind.name}">
              <span class="bar-label">
                {block.emoji} <span class="bar-title">{block.name()}</span>
              </span>
            </Bar>
          }
        </Track>
      </div>
    }
  </section>
}

// Each stretch for which one block holds a spot, in order.
fn holders(timeline: Timeline, spot: Size) -> List<(Span, Block)> {
  var held = List<(Span, Block)>()
  for position in Set.of(timeline.scenes.filter_map(scene => scene.lineup.top.get(spot))) {
    for span in timeline.spans_where(lineup => lineup.top.get(spot) == position) {
      held.push((span, timeline.schedule.blocks[position]))
    }
  }

  held.sorted_by(((span, _)) => span.from)
}

// One row's stretch of time. Pressing or dragging along it moves the playhead.
pub view Track(children: view()) {
  <Scrubber class="track">children()</Scrubber>
}

pub view Bar(span: Span, label: Str, children: view(), ...div) {
  left = percent_through(playhead.span, span.from)
  description = "{label}: {edge_words(span.from)} to {edge_words(span.until)}"

  <div
    class="bar"
    role="img"
    aria-label={description}
    data-tip={description}
    style.left="{left.round_to(2)}%"
    style.width="{(percent_through(playhead.span, span.until) - left).round_to(2)}%"
    ...
  >
    children()
  </div>
}

// A bar that's cut off by the chart's edge shouldn't claim to begin or end there.
fn edge_words(edge: Moment) -> Text {
  if edge <= playhead.span.from { return "the chart’s start" }
  if edge >= playhead.span.until { return "the chart’s end" }
  when(edge, playhead.today)
}

// The playhead's line, and a veil over the past. These lie over all the rows of their parent.
pub view Overlay() {
  past = percent_through(playhead.span, playhead.now).clamp(0.0, 100.0)

  <div class="overlay" aria-hidden="true">
    <span class="past" style.width="{past.round_to(2)}%"></span>
    <span
      class="playhead"
      style.left="{percent_through(playhead.span, playhead.moment).round_to(2)}%"
    ></span>
  </div>
}
