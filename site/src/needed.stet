// Tells a person that a cave is waiting for them, whichever screen they're on.
import icons { Icon }
import tab
import ../../src/caves { Summary }
import ./cave_cards { needs_me }
import ./words

// A screen's title, after whatever the reader is needed for. The frame has awaited the same query.
pub view Title(name: Str) {
  live mine = Server.caves.mine()

  <title>{title(@mine else [], name)}</title>
}

fn title(mine: [Summary], name: Str) -> Text {
  var parts = List<Text>()
  if mine.any(cave => cave.status is :my_turn(_)) { parts.push("Your turn") }
  if mine.any(cave => cave.status is :my_ready(_)) { parts.push(words.ready) }
  parts.push(name)
  parts.join(" · ")
}

// What's in the Caves link. It has a mark, since a phone shows no title.
pub view CavesLabel(mine: [Summary]) {
  live is_needed = mine.any(cave => needs_me(cave))

  <span class="picture">
    <Icon name={icons.warehouse}/>
    if @is_needed { <span class="mark"></span> }
  </span>
  "Caves"
  if @is_needed { <span class="sr-only">" (you're needed)"</span> }
}

// Brings the screen up to date when the reader's caves have changed. Following changes would run
// all of its queries after anyone's save, and a long record is costly.
pub view WatchCaves(mine: [Summary]) {
  task watch {
    run while not Server.session_ended
    restart on tab.visible

    loop {
      await sleep(if tab.visible { 3s } else { 10s })

      // The next try may get through.
      latest = await Server.caves.mine() catch _ { continue }
      if latest != mine { Server.refresh() }
    }
  }
}
