// The state of the interface, and what the player can do to it.
import random
import ./landscape
import ./site { Food }
import ./summer { Action, Summer }
import ./words

pub data App { summer: Summer, message: Text = "", is_showing_cubs_map: Bool = false }

pub fn App.new(seed: u32) -> App {
  var rng = random.new(seed)
  land = landscape.generate(edit rng)
  App { summer: Summer.new(land, Set.of([Food.berries]), rng) }
}

pub fn App.act(edit self, action: Action) {
  @message = words.outcome(@summer.act(action)) catch refusal { words.refusal(refusal) }
}
