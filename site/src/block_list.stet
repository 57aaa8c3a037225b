// The blocks in page order, each beside a chart of where it is over time.
import icons { Icon }
import extra/sortable { Sortable }
import widgets/menus
import ./chart { Bar, Overlay, Track }
import ./editing
import ./playhead
import ./rules/block { Block, Kind }
import ./rules/schedule { Place }
import ./store
import ./wording { place_name, standing }

data ListedBlock { position: Size, block: Block }

pub view BlockList() {
  var shows_finished = false
  live rows = store.schedule.positions()
    .map(position => ListedBlock { position, block: store.schedule.blocks[position] })
  live unfinished = @rows.filter(row => not is_finished(row))

  <div class="overlaid">
    <Sortable
      class="blocks"
      items={if @shows_finished { @rows } else { @unfinished }}
      id={row => row.block.id}
      name={row => row.block.name()}
      label="Blocks, in page order"
      by_handle_only
      on.move={store.move(value.id, value.before)}
    >
      view row(row) { <BlockRow position={row.position} block={row.block}/> }
    </Sortable>
    <Overlay/>
  </div>
  <footer class="row">
    if @unfinished.size < @rows.size {
      <label>
        <input type="checkbox" role="switch" checked={edit @shows_finished}/>
        "Show {(@rows.size - @unfinished.size).with_noun("finished block", "finished blocks")}"
      </label>
    }
    <Legend/>
  </footer>
}

// Whether a block had left before the chart's first day, and before today.
fn is_finished(row: ListedBlock) -> Bool {
  run = store.schedule.runs[row.position]
  not run.is_empty() and run.until <= playhead.span.from and run.until <= playhead.now
}

view BlockRow(position: Size, block: Block) {
  <div class="block kind-{block.kind.name}">
    <div class="about">
      <span class="emoji" aria-hidden="true">{block.emoji}</span>
      <button class="plain name" aria-label="Edit {block.name()}" on.click={editing.open(block)}>
        {block.name()}
      </button>
      <small>
        <span class="priority">{block.priority.label}</span>
        " · "
        <span class="standing" class.featured={playhead.lineup.top.has(position)}>
          {standing(store.schedule, playhead.lineup, position, playhead.moment)}
        </span>
        if block.replaces is some(id) and store.plan.stack.find(id) is some(replaced) {
          words = "Replaces {replaced.name()}"
          <span class="handover" role="img" aria-label={words} data-tip={words}>
            "· replaces {short_name(replaced)}"
          </span>
        }
      </small>
    </div>
    <Track>
      for place in Place.all {
        for i, span in chart.timeline.stays(position, place) key i {
          <Bar span={span} label={place_name(place)} class="stay-{place.name}"/>
        }
      }
    </Track>
  </div>
}

// Episodes tend to share one emoji, so that wouldn't tell them apart.
fn short_name(block: Block) -> Text {
  if block.number is some(number) { "#{number}" } else { block.emoji }
}

view Legend() {
  <ul class="legend kind-episode end" aria-label="What the bars mean">
    for place in Place.all {
      <li><span class="stay-{place.name}"></span>{place_name(place)}</li>
    }
  </ul>
}

pub view AddMenu() {
  <menus.Menu aria-label="Add a block">
    view label() {
      <Icon name={icons.plus}/><span>"Add" <span class="long">" a block"</span></span>
    }
    for kind in Kind.all {
      <menus.MenuItem aria-label={kind.label} on.click={editing.add(kind)}>
        <Choice kind={kind}/>
      </menus.MenuItem>
    }
    <menus.MenuItem aria-label="Paste episodes" on.click={editing.open_paste()}>
      <span class="about choice kind-episode">
        <span class="emoji" aria-hidden="true">"📋"</span>
        <span class="name">"Paste episodes"</span>
        <small>"Many at once, from a spreadsheet"</small>
      </span>
    </menus.MenuItem>
  </menus.Menu>
}

pub view NoBlocks() {
  <div class="first-block">
    <h3>"No blocks yet"</h3>
    <p class="muted">"What should your followers find first?"</p>
    for kind in Kind.all {
      <button class="plain" aria-label="Add the first {kind.name}" on.click={editing.add(kind)}>
        <Choice kind={kind}/>
      </button>
    }
  </div>
}

view Choice(kind: Kind) {
  <span class="about choice kind-{kind.name}">
    <span class="emoji" aria-hidden="true">{kind.emoji}</span>
    <span class="name">{kind.label}</span>
    <small>{kind.purpose}</small>
  </span>
}
