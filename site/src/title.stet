// The first screen, which explains the calls and offers the routes.
import ./game
import ./picture/colors
import ./rules/routes { Route }

pub view Title() {
  <section class="title">
    <h1><small>"A Thousand"</small>" on the Ropes"</h1>
    <p>
      "The harvest wagon weighs as much as a house, and has no steering. You ride on it and call "
      "to the haulers. Each call takes four seconds to reach the far end, so call early."
    </p>
    <dl>
      <Key cap="↑" color={colors.effort_color(:pull)} call="Pull">"Fast, but it tires arms"</Key>
      <Key cap="↓" color={colors.effort_color(:ease)} call="Ease">
        "Ropes go slack, and arms rest"
      </Key>
      <Key cap="←" color={colors.side_color(:left)} call="Left">"Skids the wagon to the left"</Key>
      <Key cap="→" color={colors.side_color(:right)} call="Right">"Skids it to the right"</Key>
    </dl>
    <p class="aside">"Hold a key or its button. With none held, the call is Steady."</p>
    <nav aria-label="Routes">
      for route in Route.all { <RouteButton route={route}/> }
    </nav>
  </section>
}

view Key(cap: Str, color: Literal?, call: Str, children: view()) {
  <div>
    <dt><kbd style.background-color={color}>{cap}</kbd>{call}</dt>
    <dd>children()</dd>
  </div>
}

view RouteButton(route: Route) {
  <button
    class="plain"
    aria-label={route.title}
    autofocus={route == game.town.route}
    on.click={game.start(route)}
  >
    <strong>{route.title}</strong>
    <small>{route.summary}</small>
  </button>
}
