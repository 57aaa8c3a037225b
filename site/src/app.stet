// Marquee builds a link page whose blocks come and go on a schedule.
import icons { Icon }
import widgets/dialog
import widgets/toasts
import widgets/tooltips
import ./block_list { AddMenu, BlockList }
import ./chart { Overlay, SpotLanes }
import ./editing
import ./editor { Editor }
import ./playhead
import ./preview { Preview }
import ./store
import ./time_bar { TimeBar }

view Page() {
  <div class="builder">
    <header class="top-bar">
      <h1><Icon name={icons.sparkles}/>"Marquee"</h1>
      <p class="muted wide-only">"A link page that keeps its own schedule"</p>
    </header>
    <main>
      <div class="board">
        <TimeBar/>
        <div class="work">
          <div class="overlaid"><SpotLanes/><Overlay/></div>
          <div class="tab-row"><AddMenu/></div>
          <BlockList/>
        </div>
      </div>
      <aside class="stage" aria-label="What followers see">
        <div class="phone">
          <Preview
            profile={store.plan.profile}
            schedule={store.schedule}
            lineup={playhead.lineup}
            at={playhead.moment}
          />
        </div>
      </aside>
    </main>
    if editing.opened is some(opened) { <Editor key={opened.id} opened={opened}/> }
    <dialog.ConfirmDialog/>
    <toasts.ToastList/>
    <tooltips.Tooltips/>
  </div>
}
