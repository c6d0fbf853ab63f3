// The page's commands, as buttons and as keys.
import icons { Icon }
import widgets/shortcuts { Command }
import ./help { Help }
import ../bench
import ../sharing
import ../study/presets

pub type Order = undo | redo | cancel | help

pub const commands: List<Command<Order>> = [
  Command { id: Order.undo, label: "Undo", keys: "mod+z" },
  Command { id: Order.redo, label: "Redo", keys: "mod+shift+z" },
  Command { id: Order.cancel, label: "Cancel a drag", keys: "escape" },
  Command { id: Order.help, label: "Show this help", keys: "?" },
]

var shows_help = false

pub fn carry_out(order: Order) {
  match order {
    :undo => bench.step_back()
    :redo => bench.step_forward()
    :cancel => bench.cancel()
    :help => @shows_help = true
  }
}

fn start_over() {
  bench.set_keeps_searching(false)
  bench.change(presets.opening)
}

pub view Toolbar() {
  <div class="toolbar">
    <Tool label="Undo" disabled={not bench.can_undo} on.click={carry_out(:undo)}>
      <Icon name={icons.undo_2}/>
    </Tool>
    <Tool label="Redo" disabled={not bench.can_redo} on.click={carry_out(:redo)}>
      <Icon name={icons.redo_2}/>
    </Tool>
    <Tool label="Start over" on.click={start_over()}><Icon name={icons.rotate_ccw}/></Tool>
    <Tool label="Copy link" on.click={sharing.copy_link()}><Icon name={icons.link}/></Tool>
    <Tool label="How it works" on.click={carry_out(:help)}><Icon name={icons.book_open}/></Tool>
  </div>
  if @shows_help { <Help on.close={@shows_help = false}/> }
}

view Tool(label: Str, children: view(), ...button) {
  <button class="ghost" aria-label={label} ...>
    children()<span class="wide-only">{label}</span>
  </button>
}
