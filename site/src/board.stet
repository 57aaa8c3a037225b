// The maker's side of the screen: the slider, the chart's lanes, and the tabs below them.
import widgets/tabs
import ./block_list { AddMenu, BlockList, NoBlocks }
import ./chart { Overlay, SpotLanes }
import ./coverage { GapLane, GapList }
import ./episodes { EpisodeTable }
import ./profile_form { ProfileForm }
import ./store
import ./time_bar { TimeBar }

table Tab  | label: Str {
  blocks   | "Blocks"
  gaps     | "Gaps"
  episodes | "Episodes"
  profile  | "Profile"
}

pub view Board() {
  var selected = Tab.blocks

  <div class="board">
    <TimeBar/>
    <div class="work">
      <div class="overlaid"><SpotLanes/><GapLane/><Overlay/></div>
      <div class="tab-row">
        <tabs.Tabs
          id="parts"
          aria-label="Parts of the plan"
          items={Tab.all}
          selected={@selected}
          on.select={@selected = value}
        >
          view label(tab) {
            {tab.label}
            if tab == :gaps and not coverage.ahead.is_empty() {
              <span class="badge danger">"{coverage.ahead.size}"</span>
            }
          }
        </tabs.Tabs>
        <AddMenu/>
      </div>
      <tabs.Panel id="parts">
        match @selected {
          :blocks if store.plan.stack.blocks.is_empty() => <NoBlocks/>
          :blocks => <BlockList/>
          :gaps => <GapList/>
          :episodes => <EpisodeTable/>
          :profile => <ProfileForm/>
        }
      </tabs.Panel>
    </div>
  </div>
}
