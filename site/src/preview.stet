// The followers' page, as it is at one moment. The export has the same markup and style sheet.
import ./rules/address { link_to }
import ./rules/block { Block }
import ./rules/plan { Profile }
import ./rules/query { read_query }
import ./rules/schedule { Lineup, Schedule }
import ./rules/search { Index }
import ./wording { kicker, search_hint, search_remark, time_left }

pub view Preview(profile: Profile, schedule: Schedule, lineup: Lineup, at: Moment) {
  <div class="followers theme-{profile.theme.name}">
    <header class="masthead">
      if profile.photo is some(jpeg) {
        <Photo jpeg={jpeg}/>
      } else {
        <span class="portrait" aria-hidden="true">{profile.emoji}</span>
      }
      <h2 class="maker">{profile.heading()}</h2>
      <p>{profile.bio}</p>
    </header>
    <Tiles class="top-spots" positions={lineup.top} schedule={schedule} at={at}/>
    if lineup.top.is_empty() {
      <p class="aside">"Nothing new right now. Check back soon!"</p>
    }
    <Tiles class="more-links" positions={lineup.more} schedule={schedule} at={at}/>
    if schedule.episodes().any(position => lineup.shows(position)) {
      <Finder schedule={schedule} at={at}/>
    }
    if not lineup.archive.is_empty() {
      <h3 class="archive-heading">"Episode archive"</h3>
      <Tiles class="archive" positions={lineup.archive} schedule={schedule} at={at}/>
    }
  </div>
}

view Photo(jpeg: List<u8>) {
  var file: File? = none

  task load {
    restart on jpeg

    @file = Files.from_bytes("photo.jpg", "image/jpeg", jpeg)
  }

  if @file is some(loaded) { <img class="portrait" alt="" file={loaded}/> }
}

// Looks an episode up by its number or its title, wherever on the page it is by now.
view Finder(schedule: Schedule, at: Moment) {
  var typed = ""
  live index = Index(schedule)
  live query = read_query(@typed)
  live answer = @index.search(@query, at)

  <div class="finder">
    <label>
      "Here from an older video?"
      <input placeholder={search_hint} value={edit @typed}/>
    </label>
    <Tiles class="found" positions={@answer.listed} schedule={schedule} at={at}/>
    <p class="aside" role="status">{search_remark(@query, @answer)}</p>
    if @answer.offer is some(newest) {
      <div class="offer">
        <h3>"Try the newest one"</h3>
        <Tiles positions={[newest]} schedule={schedule} at={at}/>
      </div>
    }
  </div>
}

view Tiles(positions: [Size], schedule: Schedule, at: Moment, ...ul) {
  <ul ...>
    for block in positions.map(position => schedule.blocks[position]) {
      <li><Tile block={block} at={at}/></li>
    }
  </ul>
}

view Tile(block: Block, at: Moment) {
  <a
    class="tile tile-{block.kind.name}"
    href={link_to(block.address)}
    target="_blank"
    rel="noreferrer"
  >
    <span class="tile-emoji" aria-hidden="true">{block.emoji}</span>
    <span class="tile-words">
      <small>{kicker(block)}</small>
      <strong>{block.title}</strong>
      <span class="tile-note">{block.note}</span>
      if block.kind == :countdown and block.ends is some(end) {
        <span class="tile-clock">{time_left(end - at)}</span>
      }
    </span>
  </a>
}
