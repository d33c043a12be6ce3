// The first screen, which explains the calls and offers the routes.
import icons { Icon }
import ./game
import ./picture/colors
import ./rules/parade { clock_time }
import ./rules/report { Ribbon }
import ./rules/routes { Route }
import ./sound

pub view Title() {
  <section class="title">
    <h1><small>"A Thousand"</small>" on the Ropes"</h1>
    <p>
      "The harvest wagon weighs as much as a house, and has no steering. You ride on it and call "
      "to the haulers. Each call takes four seconds to reach the far end, so call early."
    </p>
    <dl>
      <Key cap="↑" color={colors.effort_color(:pull)} call="Pull">"Fast, but it tires arms"</Key>
      <Key cap="↓" color={colors.effort_color(:ease)} call="Ease">
        "Ropes go slack, and arms rest"
      </Key>
      <Key cap="←" color={colors.side_color(:left)} call="Left">"Skids the wagon to the left"</Key>
      <Key cap="→" color={colors.side_color(:right)} call="Right">"Skids it to the right"</Key>
    </dl>
    <p class="aside">
      "Hold a key or its button. With none held, the call is Steady."<br/>
      "Late? "<b>"Space"</b>" or "<b>"Trumpet"</b>" doubles a call's speed, three times a parade."
    </p>
    <nav aria-label="Routes">
      for route in Route.all { <RouteButton route={route}/> }
    </nav>
    <ul class="legend" aria-label="Ribbons">
      for ribbon in Ribbon.all {
        <li tabindex="0" data-tip={ribbon.condition}><Icon name={icons.award}/>{ribbon.title}</li>
      }
    </ul>
  </section>
}

view Key(cap: Str, color: Literal?, call: Str, children: view()) {
  <div>
    <dt><kbd style.background-color={color}>{cap}</kbd>{call}</dt>
    <dd>children()</dd>
  </div>
}

view RouteButton(route: Route) {
  live best = game.best_so_far.best(route)

  <button
    class="plain"
    aria-label={route.title}
    autofocus={route == game.town.route}
    on.click={
      sound.wake()
      game.start(route)
    }
  >
    <strong>{route.title}</strong>
    <span class="ribbons">
      for ribbon in Ribbon.all {
        <Rosette ribbon={ribbon} is_won={@best?.ribbons.has(ribbon) else false}/>
      }
    </span>
    if @best is some(best) {
      <small>"Best time {clock_time(best.seconds)}. Fewest scrapes {best.scrapes}."</small>
    } else {
      <small>{route.summary}</small>
    }
  </button>
}

view Rosette(ribbon: Ribbon, is_won: Bool) {
  <span
    class="ribbon"
    class.won={is_won}
    data-tip={if is_won { "Won: {ribbon.title}" } else { "{ribbon.condition}" }}
  >
    <Icon name={icons.award}/>
  </span>
}
