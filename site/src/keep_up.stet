// Keeps a screen up to date with other people's turns.
import tab

pub view KeepUp() {
  task live { await Server.follow_changes() }

  // That rests while the tab is hidden, which is when its title has to say "Your turn".
  task check_while_hidden {
    run while not tab.visible

    loop {
      await sleep(10s)
      Server.refresh()
    }
  }
}
