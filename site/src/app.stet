// Marquee builds a link page whose blocks come and go on a schedule.
import icons { Icon }
import widgets/tooltips
import ./playhead
import ./preview { Preview }
import ./store
import ./time_bar { TimeBar }

view Page() {
  live lineup = store.schedule.lineup(playhead.moment)

  <div class="builder">
    <header class="top-bar">
      <h1><Icon name={icons.sparkles}/>"Marquee"</h1>
      <p class="muted wide-only">"A link page that keeps its own schedule"</p>
    </header>
    <main>
      <TimeBar/>
      <aside class="stage" aria-label="What followers see">
        <div class="phone">
          <Preview
            profile={store.plan.profile}
            schedule={store.schedule}
            lineup={@lineup}
            at={playhead.moment}
          />
        </div>
      </aside>
    </main>
    <tooltips.Tooltips/>
  </div>
}
