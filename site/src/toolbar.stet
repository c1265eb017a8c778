// The tools and commands above the picture, and their keys.
import icons { Icon }
import widgets/shortcuts { Command }
import ./history
import ./motion
import ./studio { Tool }

type Order = pick(Tool) | undo | redo | pause | drop_line

const commands: List<Command<Order>> = [
  Command { id: :pick(:rail), label: "Draw the rail", keys: "1" },
  Command { id: :pick(:hem), label: "Draw the hem", keys: "2" },
  Command { id: :pick(:draft), label: "Draw a draft", keys: "3" },
  Command { id: :pick(:folds), label: "Turn the folds", keys: "4" },
  Command { id: :pick(:panel), label: "Move the panel", keys: "5" },
  Command { id: :pick(:in_front), label: "Outline what's in front", keys: "6" },
  Command { id: :undo, label: "Undo", keys: "mod+z" },
  Command { id: :redo, label: "Redo", keys: "mod+shift+z" },
  Command { id: :pause, label: "Pause or play", keys: "p" },
  Command { id: :drop_line, label: "Drop the line that's being drawn", keys: "escape" },
]

var listener = shortcuts.Listener()

pub fn press_key(event: KeyEvent) {
  order = @listener.press(event, commands) else return
  match order {
    :pick(tool) => if studio.can_use(tool) { studio.pick(tool) }
    :undo => studio.undo()
    :redo => studio.redo()
    :pause => motion.toggle_pause()
    :drop_line => studio.interrupt()
  }
}

pub view Toolbar() {
  <div class="toolbar">
    <div class="tools" role="group" aria-label="Tool">
      for i, tool in Tool.all key i {
        <button
          aria-pressed={studio.tool == tool}
          disabled={not studio.can_use(tool)}
          on.click={studio.pick(tool)}
        >
          <span class="step" aria-hidden="true">"{i + 1}"</span>
          {tool.label}
        </button>
      }
    </div>
    <div class="row">
      <IconButton label="Undo" disabled={not history.can_undo} on.click={studio.undo()}>
        <Icon name={icons.undo_2}/>
      </IconButton>
      <IconButton label="Redo" disabled={not history.can_redo} on.click={studio.redo()}>
        <Icon name={icons.redo_2}/>
      </IconButton>
      <IconButton
        label={if motion.is_paused { "Play" } else { "Pause" }}
        on.click={motion.toggle_pause()}
      >
        <Icon name={if motion.is_paused { icons.play } else { icons.pause }}/>
      </IconButton>
      <button
        class="ghost"
        disabled={studio.sketch.draft is none}
        on.click={studio.still_the_air()}
      >
        <Icon name={icons.wind}/>
        "Still the air"
      </button>
      <button class="ghost" disabled={studio.sketch.rail is none} on.click={studio.start_over()}>
        <Icon name={icons.eraser}/>
        "Blank page"
      </button>
    </div>
  </div>
}

view IconButton(label: Str, children: view(), ...button) {
  <button class="ghost icon" aria-label={label} data-tip={label} ...>children()</button>
}
