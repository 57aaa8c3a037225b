// Marquee builds a link page whose blocks come and go on a schedule.
import icons { Icon }
import widgets/tooltips
import ./block_list { BlockList }
import ./chart { Overlay, SpotLanes }
import ./playhead
import ./preview { Preview }
import ./store
import ./time_bar { TimeBar }

view Page() {
  <div class="builder">
    <header class="top-bar">
      <h1><Icon name={icons.sparkles}/>"Marquee"</h1>
      <p class="muted wide-only">"A link page that keeps its own schedule"</p>
    </header>
    <main>
      <div class="board">
        <TimeBar/>
        <div class="work">
          <div class="overlaid"><SpotLanes/><Overlay/></div>
          <BlockList/>
        </div>
      </div>
      <aside class="stage" aria-label="What followers see">
        <div class="phone">
          <Preview
            profile={store.plan.profile}
            schedule={store.schedule}
            lineup={playhead.lineup}
            at={playhead.moment}
          />
        </div>
      </aside>
    </main>
    <tooltips.Tooltips/>
  </div>
}
