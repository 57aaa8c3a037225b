// The followers' page, as it is at one moment. The export has the same markup and style sheet.
import ./rules/address { link_to }
import ./rules/block { Block }
import ./rules/plan { Profile }
import ./rules/schedule { Lineup, Schedule }
import ./wording { kicker, time_left }

pub view Preview(profile: Profile, schedule: Schedule, lineup: Lineup, at: Moment) {
  <div class="followers theme-{profile.theme.name}">
    <header class="masthead">
      if profile.photo is some(jpeg) {
        <Photo jpeg={jpeg}/>
      } else {
        <span class="portrait" aria-hidden="true">{profile.emoji}</span>
      }
      <h2 class="maker">{profile.heading()}</h2>
      <p>{profile.bio}</p>
    </header>
    <Tiles class="top-spots" positions={lineup.top} schedule={schedule} at={at}/>
    if lineup.top.is_empty() {
      <p class="aside">"Nothing new right now. Check back soon!"</p>
    }
    <Tiles class="more-links" positions={lineup.more} schedule={schedule} at={at}/>
    if schedule.episodes().any(position => lineup.shows(position)) {
      <Finder schedule={schedule} lineup={lineup} at={at}/>
    }
    if not lineup.archive.is_empty() {
      <h3 class="archive-heading">"Episode archive"</h3>
      <Tiles class="archive" positions={lineup.archive} schedule={schedule} at={at}/>
    }
  </div>
}

view Photo(jpeg: List<u8>) {
  var file: File? = none

  task load {
    restart on jpeg

    @file = Files.from_bytes("photo.jpg", "image/jpeg", jpeg)
  }

  if @file is some(loaded) { <img class="portrait" alt="" file={loaded}/> }
}

// Looks an episode up by the number that a video gave, wherever on the page it is by now.
view Finder(schedule: Schedule, lineup: Lineup, at: Moment) {
  var typed = ""
  live wanted = @typed.trim().trim_prefix("#").to_int()
  live found = schedule.episodes()
    .filter(position => schedule.blocks[position].number == @wanted and lineup.shows(position))

  <div class="finder">
    <label>
      "Here from an older video?"
      <input inputmode="numeric" placeholder="Episode #" value={edit @typed}/>
    </label>
    <Tiles class="found" positions={@found} schedule={schedule} at={at}/>
    if @found.is_empty() and not @typed.is_blank() {
      <p class="aside" role="status">"There’s no episode with that number here."</p>
    }
  </div>
}

view Tiles(positions: [Size], schedule: Schedule, at: Moment, ...ul) {
  <ul ...>
    for block in positions.map(position => schedule.blocks[position]) {
      <li><Tile block={block} at={at}/></li>
    }
  </ul>
}

view Tile(block: Block, at: Moment) {
  <a
    class="tile tile-{block.kind.name}"
    href={link_to(block.address)}
    target="_blank"
    rel="noreferrer"
  >
    <span class="tile-emoji" aria-hidden="true">{block.emoji}</span>
    <span class="tile-words">
      <small>{kicker(block)}</small>
      <strong>{block.title}</strong>
      <span class="tile-note">{block.note}</span>
      if block.kind == :countdown and block.ends is some(end) {
        <span class="tile-clock">{time_left(end - at)}</span>
      }
    </span>
  </a>
}
