// Buttons to hold with a finger or the mouse. They light up for the keys too.
import icons { Icon }
import ./game
import ./picture/colors
import ./rules/calls { Call }
import ./rules/controls { Control }

pub view Pad() {
  <div class="pad corners" role="group" aria-label="Calls" on.contextmenu.prevent={}>
    for control in Control.all { <HoldButton control={control}/> }
    <TrumpetButton/>
  </div>
}

// It acts as the pointer goes down, since a second finger's tap makes no click.
view TrumpetButton() {
  <button
    class="plain trumpet"
    class.spent={game.current.blasts_left == 0}
    tabindex="-1"
    on.pointerdown={if event.button == 0 { game.trumpet() }}
  >
    <Icon name={icons.megaphone}/>
    <span>"Trumpet"</span>
  </button>
}

// The empty handler for moves makes the button follow a pointer that slides off it.
view HoldButton(control: Control) {
  <button
    class="plain call-{control.name}"
    tabindex="-1"
    aria-pressed={game.held.has(control)}
    style.color={color_of(control)}
    on.pointerdown={if event.button == 0 { game.press(:pointer(event.id), control) }}
    on.pointermove={}
  >
    <Icon name={arrow_of(control)}/>
    <span>{control.label}</span>
  </button>
}

fn color_of(control: Control) -> Literal {
  colors.call_color(Call { effort: control.effort else :steady, side: control.side else :straight })
}

fn arrow_of(control: Control) -> icons.Drawing {
  match control {
    :pull => icons.arrow_up
    :left => icons.arrow_left
    :ease => icons.arrow_down
    :right => icons.arrow_right
  }
}
