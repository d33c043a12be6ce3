// A game in which the player guides a festival wagon by calling to the thousand who haul it.
import widgets/dialog
import widgets/tooltips { Tooltips }
import ./game
import ./gauges { Gauges }
import ./ghosts
import ./maps { RouteMap }
import ./pad { Pad }
import ./presses { TapButton, TapSwitch }
import ./replay_bar { ReplayBar }
import ./results { Results }
import ./rules/controls
import ./stage { Stage }
import ./title { Title }

const skip_seconds = 5

// A call's button may have gone by the time that it's let go, so the whole page listens for that.
view Page() {
  <main
    class="dark"
    class.watching={game.watched is not none}
    on.keydown={hear_key(event)}
    on.keyup={game.release(:key(event.code))}
    on.pointerup={game.release(:pointer(event.id))}
    on.pointercancel={game.release(:pointer(event.id))}
  >
    <Stage/>
    if game.watched is some(watched) {
      <Gauges/>
      <RouteMap/>
      <ReplayBar watched={watched}/>
    } else {
      match game.phase {
        :title => <Title/>
        :finished(report) => <Results report={report}/>
        :playing | :paused => {
          <Gauges/>
          <RouteMap/>
          if not game.current.is_home() { <Pad/> }
        }
      }
      if game.phase == :paused { <PauseMenu/> }
    }
    <Tooltips/>
  </main>
}

fn hear_key(event: KeyEvent) {
  // A Mac doesn't report a key that's let go while Command is down.
  if event.meta { game.let_go() }
  if event.ctrl or event.meta or event.alt { return }
  if game.watched is not none {
    hear_replay_key(event)
  } else if game.phase == :playing {
    hear_parade_key(event)
  }
}

fn hear_replay_key(event: KeyEvent) {
  match event.key {
    "ArrowLeft" => game.skip(-skip_seconds)
    "ArrowRight" => game.skip(skip_seconds)
    "Escape" => game.stop_watching()
    else => return
  }

  event.prevent_default()
}

fn hear_parade_key(event: KeyEvent) {
  if presses.drop_repeat(event) { return }
  if controls.control_for_key(event.code) is some(control) {
    event.prevent_default()
    game.press(:key(event.code), control)
  } else if event.code == "Space" {
    // Mute or Pause may have the focus, and Space mustn't press that too.
    event.prevent_default()
    game.trumpet()
  } else if event.key == "Escape" {
    event.prevent_default()
    game.pause()
  }
}

// A keydown never leaves a dialog, so the page's own handler doesn't hear this one's.
view PauseMenu() {
  <dialog.Dialog
    class="pause"
    aria-label="Paused"
    on.close={game.resume()}
    on.keydown={_ = presses.drop_repeat(event)}
  >
    <h2>"The parade is waiting"</h2>
    <div class="stack">
      <TapButton class="primary" autofocus on.press={game.resume()}>"Carry on"</TapButton>
      <TapButton disabled={game.recorded.end() == 0} on.press={game.watch()}>
        "Watch it back"
      </TapButton>
      <TapButton on.press={game.start(game.town.route)}>"Start again"</TapButton>
      <TapButton on.press={game.show_title()}>"Choose a route"</TapButton>
      <TapSwitch is_on={ghosts.are_shown} on.flip={ghosts.show(value)}>"Show the ghost"</TapSwitch>
    </div>
  </dialog.Dialog>
}
