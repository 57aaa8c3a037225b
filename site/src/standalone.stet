// Writes the followers' page as one HTML file, which loads nothing else.
import codec
import json
import markup
import ./rules/address { link_to }
import ./rules/block { Block }
import ./rules/plan { Plan, Profile }
import ./rules/exported_timetable { milliseconds, timetable_json }
import ./rules/runs { findable_from, run_of }
import ./rules/schedule { Schedule }
import ./rules/search { Index }
import ./rules/span { forever }
import ./wording { kicker, search_hint }

const style: Str = embed "exported/followers.css"
const script: Str = embed "exported/follow_clock.js"

// `now` only decides what's offered to a browser that runs no scripts.
pub fn standalone_page(plan: Plan, now: Moment) -> Text {
  """
    <!doctype html>
    <html lang="en">
    <head>
    {head(plan.profile).text()}
    <style>
    body \{ margin: 0; }
    body > .followers \{ min-height: 100vh; }
    {style}</style>
    </head>
    <body>
    {body(plan.profile, plan.schedule(), now).text()}
    <script type="module">
    {script}</script>
    </body>
    </html>
    """
}

fn head(profile: Profile) -> Html {
  """
    <meta charset="utf-8">
    <meta name="viewport" content="width=device-width, initial-scale=1">
    <meta name="description" content="{profile.bio}">
    <title>{profile.heading()}</title>
    """
}

// The tiles wait in a template, where a browser neither shows nor loads them.
fn body(profile: Profile, schedule: Schedule, now: Moment) -> Html {
  """
    <main class="followers theme-{profile.theme}">
      <header class="masthead">
        {portrait(profile)}
        <h1 class="maker">{profile.heading()}</h1>
        <p>{profile.bio}</p>
      </header>
      <ul class="top-spots"></ul>
      <p class="aside nothing-new" hidden>Nothing new right now. Check back soon!</p>
      <ul class="more-links">{lasting(schedule, now).map(tile)}</ul>
      <div class="finder" hidden>
        <label>Here from an older video? <input placeholder="{search_hint}"></label>
        <ul class="found"></ul>
        <p class="aside" role="status"></p>
        <div class="offer" hidden><h2>Try the newest one</h2><ul></ul></div>
      </div>
      <h2 class="archive-heading" hidden>Episode archive</h2>
      <ul class="archive"></ul>
    </main>
    <template id="tiles">{schedule.blocks.map(tile)}</template>
    {markup.json_script("timetable", timetable_json(schedule))}
    {markup.json_script("index", json.encode(Index(schedule).entries))}
    """
}

fn portrait(profile: Profile) -> Html {
  jpeg =
    profile.photo else return "<span class='portrait' aria-hidden='true'>{profile.emoji}</span>"
  source = "data:image/jpeg;base64,{codec.base64(jpeg)}"
  "<img class='portrait' alt='' src='{source}'>"
}

// These stand until the script runs, which may be never. So they're the blocks that won't go out of
// date.
fn lasting(schedule: Schedule, now: Moment) -> List<Block> {
  claim every block in result {
    if block.kind == :episode {
      findable_from(block, schedule.blocks) <= now
    } else {
      run_of(block, schedule.blocks).from <= now and run_of(block, schedule.blocks).until == forever
    }
  }

  lineup = schedule.lineup(now)
  positions = (lineup.top + lineup.more + lineup.archive).filter(
    position => schedule.runs[position].until == forever
      or schedule.blocks[position].kind == :episode
  )
  positions.map(position => schedule.blocks[position])
}

fn tile(block: Block) -> Html {
  clock: Html = if block.kind == :countdown and block.ends is some(end) {
    """
      <span class="tile-clock" data-ends="{milliseconds(end)}"></span>
      """
  } else {
    ""
  }

  """
    <li data-number="{block.number}"><a class="tile tile-{block.kind}" href="{link_to(block.address)}">
      <span class="tile-emoji" aria-hidden="true">{block.emoji}</span>
      <span class="tile-words">
        <small>{kicker(block)}</small>
        <strong>{block.title}</strong>
        <span class="tile-note">{block.note}</span>
        {clock}
      </span>
    </a></li>
    """
}
