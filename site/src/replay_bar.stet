// The timeline and the buttons of a replay.
import icons { Icon }
import ./game
import ./picture/colors
import ./presses { TapButton }
import ./rules/parade { clock_time }
import ./rules/replay { Replay, fast_speed }
import ./rules/wagon { ticks_per_second }

pub view ReplayBar(watched: Replay) {
  <section class="replay" aria-label="Replay">
    <Timeline tick={watched.moment.ticks}/>
    <div class="row corners">
      <TapButton
        class="icon play"
        aria-label={if watched.is_playing { "Pause" } else { "Play" }}
        autofocus
        on.press={game.play_or_pause()}
      >
        <Icon name={if watched.is_playing { icons.pause } else { icons.play }}/>
      </TapButton>
      <TapButton class="speed" aria-pressed={watched.is_fast} on.press={game.switch_speed()}>
        "{fast_speed}×"
      </TapButton>
      <small>"← → move five seconds"</small>
      <TapButton
        class="primary end take"
        disabled={not watched.can_take_ropes()}
        on.press={game.take_ropes()}
      >
        "Take the ropes"
      </TapButton>
      <TapButton class="leave" on.press={game.stop_watching()}>"Leave"</TapButton>
    </div>
  </section>
}

fn time_at(tick: Int) -> Text { clock_time(tick / ticks_per_second) }

// The browser's own slider lies over the calls and the marks, and only its thumb shows.
view Timeline(tick: Int) {
  live end = game.recorded.end()

  <div class="timeline">
    <CallsAndMarks/>
    <input
      type="range"
      aria-label="Timeline"
      aria-valuetext="{time_at(tick)} of {time_at(@end)}"
      min="0"
      max={@end}
      value={tick}
      on.input={game.go_to(value)}
      on.pointerdown={game.hold_timeline(event.button == 0)}
      on.pointerup={game.hold_timeline(false)}
      on.pointercancel={game.hold_timeline(false)}
      on.keydown.space.prevent={game.play_or_pause()}
    />
  </div>
}

view CallsAndMarks() {
  live percent_a_tick = 100.0 / F64(game.recorded.end())

  <div class="calls">
    for spell in game.recorded.spells() key spell.first_tick {
      <span
        role="img"
        aria-label="{spell.call.words()} from {time_at(spell.first_tick)}"
        style.left="{F64(spell.first_tick) * @percent_a_tick}%"
        style.width="{F64(spell.ticks) * @percent_a_tick}%"
        style.background-color={colors.call_color(spell.call)}
      ></span>
    }
  </div>
  <div class="marks">
    for index, scrape in game.recorded.parade.scrapes.all key index {
      <span
        class="scrape"
        role="img"
        aria-label="Scrape at {time_at(scrape.first_tick)}"
        style.left="{F64(scrape.first_tick) * @percent_a_tick}%"
      ></span>
    }
    for tick in game.recorded.halt_ticks() {
      <span
        class="halt"
        role="img"
        aria-label="Marshal's stop at {time_at(tick)}"
        style.left="{F64(tick) * @percent_a_tick}%"
      ></span>
    }
  </div>
}
