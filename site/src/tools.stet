// The buttons in the corner, and what each does. input.stet hears their keys.
import icons { Icon }
import widgets/shortcuts { Command }
import ./game
import ./saved
import ./sound

pub type Tool = hurry | families | guide | sound | restart | help

pub const commands: List<Command<Tool>> = [
  Command { id: :hurry, label: "Hurry", keys: "h" },
  Command { id: :families, label: "Families", keys: "f" },
  Command { id: :guide, label: "Guide", keys: "g" },
  Command { id: :sound, label: "Sound", keys: "s" },
  Command { id: :restart, label: "Start over", keys: "r" },
  Command { id: :help, label: "How to play", keys: "?" },
]

pub fn use_tool(tool: Tool) {
  match tool {
    :hurry => game.hurry()
    :families => game.open_panel(:families)
    :guide => saved.toggle_guide()
    :sound => saved.toggle_sound()
    :restart => game.start(game.session.id)
    :help => game.open_panel(:help)
  }

  sound.wake()
}

// Space presses a button that has the focus, so the mouse gives none the focus, and a key's press
// hands it back to the forest.
pub view Tools() {
  <nav aria-label="Tools" on.mousedown.prevent={}>
    for command in commands key command.id {
      <button
        class="icon"
        aria-label={command.label}
        aria-pressed={is_on(command.id)}
        // Unlike `disabled`, this leaves it its tooltip, and a focus to hand back.
        aria-disabled={command.id == :hurry and not game.session.can_hurry()}
        data-tip={command.label}
        data-tip-keys={command.keys.upper_ascii()}
        on.click={
          Window.focus("stage")
          use_tool(command.id)
        }
      >
        <ToolIcon tool={command.id}/>
      </button>
    }
  </nav>
}

// It's none for a tool that isn't a switch.
fn is_on(tool: Tool) -> Bool? {
  match tool {
    :guide => saved.shows_guide
    :sound => saved.has_sound
    else => none
  }
}

view ToolIcon(tool: Tool) {
  match tool {
    :hurry => <Icon name={icons.fast_forward}/>
    :families => <Icon name={icons.layout_grid}/>
    :guide => <Icon name={if saved.shows_guide { icons.eye } else { icons.eye_off }}/>
    :sound => <Icon name={if saved.has_sound { icons.volume_2 } else { icons.volume_x }}/>
    :restart => <Icon name={icons.rotate_ccw}/>
    :help => <Icon name={icons.circle_question_mark}/>
  }
}
