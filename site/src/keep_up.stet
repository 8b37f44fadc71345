// The two ways in which a page keeps up with other people.
// - The frame has `WatchCaves`, so that every screen can say when a cave needs its reader. It costs
//   little, but only notices what changes their list of caves.
// - The home screen and a cave's show more than that list does, and have to show it at once. So
//   they have `KeepUp` as well. The others don't, since a long record is costly to run again.
import tab
import ../../src/caves { Summary }

// A hidden tab has to keep up too, since that's when its title matters.
const pause_while_hidden = 10s

// Runs the screen's queries again when the reader's list of caves is no longer `mine`.
pub view WatchCaves(mine: [Summary]) {
  task watch {
    run while not Server.session_ended
    restart on tab.visible

    loop {
      await sleep(if tab.visible { 3s } else { pause_while_hidden })

      // The next try may get through.
      latest = await Server.caves.mine() catch _ { continue }
      if latest != mine { Server.refresh() }
    }
  }
}

// Runs the screen's queries again after anyone's save.
pub view KeepUp() {
  task live { await Server.follow_changes() }

  // That rests while the tab is hidden. `WatchCaves` doesn't, but a cave's title comes from the
  // cave's own query, and the list can't show whether that one has fallen behind.
  task check_while_hidden {
    run while not tab.visible

    loop {
      await sleep(pause_while_hidden)
      Server.refresh()
    }
  }
}
