// The state of the interface, and what the player can do to it.
import ./family { Family }
import ./summer { Action }
import ./words

pub data App { family: Family, message: Text = "", is_showing_cubs_map: Bool = false }

pub fn App.new(seed: u32) -> App { App { family: Family.new(seed) } }

pub fn App.act(edit self, action: Action) {
  @message = words.outcome(@family.summer.act(action)) catch refusal { words.refusal(refusal) }
}
