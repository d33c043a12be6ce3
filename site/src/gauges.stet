// What's shown over the picture during a parade.
import icons { Icon }
import ./game
import ./picture/colors
import ./presses { TapButton }
import ./rules/advice { spent_percent }
import ./rules/arms { tiring_percent }
import ./rules/parade { clock_time }
import ./rules/rope { hauler_count }
import ./rules/splits
import ./sound { SoundButton }

pub view Gauges() {
  <Progress/>
  <Notices/>
  <Ropes/>
  <AdviceLine/>
}

view Progress() {
  live seconds = game.current.seconds()
  live bell = game.town.route.bell_seconds

  <header class="panel">
    <h1>{game.town.leg_at(game.current.station).name}</h1>
    <dl>
      <div>
        <dt>"Time"</dt><dd id="time" class.late={@seconds >= @bell}>{clock_time(@seconds)}</dd>
      </div>
      <div><dt>"Bell"</dt><dd id="bell">{clock_time(@bell)}</dd></div>
      <div><dt>"Scrapes"</dt><dd id="scrapes">{game.current.scrapes.all.size}</dd></div>
      <div><dt>"Blasts"</dt><dd id="blasts">{game.current.blasts_left}</dd></div>
    </dl>
    if game.watched is none { <Buttons/> }
  </header>
}

view Buttons() {
  <div class="buttons">
    <SoundButton/>
    <TapButton
      class="ghost icon"
      aria-label="Pause"
      data-tip="Pause"
      data-tip-keys="Esc"
      on.press={game.pause()}
    >
      <Icon name={icons.pause}/>
    </TapButton>
  </div>
}

view Notices() {
  live lead = if game.rival is some(rival) {
    splits.recent_lead(game.recorded, rival)
  } else {
    none
  }

  <div class="notices" aria-live="polite">
    if game.watched is not none {
      <p class="mode">"Replay"</p>
    } else {
      if game.recorded.is_practice { <p class="mode">"Practice"</p> }
      if @lead is some(lead) { <p class="panel lead">{splits.lead_words(lead)}</p> }
      if game.count > 0 { <p class="count">{game.count}</p> }
    }
  </div>
}

// The strip is a rope seen from the side, with the wagon at its left end.
view Ropes() {
  live bands = game.current.ropes[0].relay.bands()
  live arms = game.current.arms_percent()
  live speed = game.current.wagon().shown_speed()

  <section class="panel ropes" aria-label="The ropes">
    <p>
      <span>"Near: "<b id="near">{@bands[0].call.words()}</b></span>
      <span>"Far: "<b id="far">{@bands[@bands.size - 1].call.words()}</b></span>
    </p>
    <div class="strip">
      for index, band in @bands key index {
        <span
          style.width="{F64(band.haulers) * 100.0 / F64(hauler_count)}%"
          style.background-color={colors.call_color(band.call)}
        ></span>
      }
    </div>
    <p>
      <span>"Arms: "<b id="arms">"{@arms}%"</b></span>
      <span><b id="speed">"{@speed} km/h"</b></span>
    </p>
    <div class="strip">
      <span
        class="arms"
        class.tiring={@arms < tiring_percent}
        class.spent={@arms < spent_percent}
        style.width="{@arms}%"
      ></span>
    </div>
  </section>
}

view AdviceLine() {
  live current = advice.advise(game.current, game.town)

  <div class="advice" role="status">
    if @current is some(current) {
      <p class="panel" class.urgent={current.is_urgent()}>{current.words()}</p>
    }
  </div>
}
