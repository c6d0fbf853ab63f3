// The page's commands, as buttons and as keys.
import icons { Icon }
import widgets/shortcuts { Command }
import ../bench
import ../sharing
import ../study/presets

pub type Order = undo | redo | cancel

pub const commands: List<Command<Order>> = [
  Command { id: Order.undo, label: "Undo", keys: "mod+z" },
  Command { id: Order.redo, label: "Redo", keys: "mod+shift+z" },
  Command { id: Order.cancel, label: "Cancel a drag", keys: "escape" },
]

pub fn carry_out(order: Order) {
  match order {
    :undo => bench.step_back()
    :redo => bench.step_forward()
    :cancel => bench.cancel()
  }
}

fn start_over() {
  bench.set_keeps_searching(false)
  bench.change(presets.opening)
}

pub view Toolbar() {
  <div class="toolbar">
    <button class="ghost" disabled={not bench.can_undo} on.click={carry_out(:undo)}>
      <Icon name={icons.undo_2}/>"Undo"
    </button>
    <button class="ghost" disabled={not bench.can_redo} on.click={carry_out(:redo)}>
      <Icon name={icons.redo_2}/>"Redo"
    </button>
    <button class="ghost" on.click={start_over()}>
      <Icon name={icons.rotate_ccw}/>"Start over"
    </button>
    <button class="ghost" on.click={sharing.copy_link()}>
      <Icon name={icons.link}/>"Copy link"
    </button>
  </div>
}
