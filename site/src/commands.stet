// What the keyboard can do from anywhere on the page.
import widgets/shortcuts { Command }
import ./reading
import ./sifting
import ./world

pub type Action = older | newer | pause | back

pub const all: List<Command<Action>> = [
  Command { id: Action.older, label: "Pick an older stripe", keys: "j" },
  Command { id: Action.newer, label: "Pick a newer stripe", keys: "k" },
  Command { id: Action.pause, label: "Pause or play", keys: "p" },
  Command { id: Action.back, label: "Step back", keys: "escape" },
]

// A key that's held down repeats.
pub fn run(chosen: Action, is_repeat: Bool) {
  match chosen {
    :older => reading.step_through(-1)
    :newer => reading.step_through(1)
    :pause if is_repeat => {}
    :pause => world.set_speed(if world.speed == :paused { :usual } else { :paused })
    :back => step_back()
  }
}

fn step_back() {
  match reading.subject {
    :diary(id, some(_)) => reading.read(id)
    :city if sifting.is_on => sifting.clear()
    else => reading.close()
  }
}
