// Saves the changes that a slot couldn't, once there's room.
import json { Json }
import storage

pub type Standing =
  | saved
  | waiting_for_room
  // Another tab has saved since. That's never overwritten, so this tab's changes can't be saved.
  | overtaken

// A slot whose save has failed keeps its own value. Its `change` then saves only if storage still
// holds what that value was based on, whereas its `set` would overwrite anything.
pub helper retrying<T: Json + Equal + Copy + Owned>(slot: storage.slot<T>, key: Str) {
  // What storage held when saves began to fail, and when it was last looked at.
  var based_on: Text? = none
  var last_seen: Text? = none

  pub live standing: Standing = if not slot.has_failed {
    :saved
  } else if @last_seen == @based_on {
    :waiting_for_room
  } else {
    :overtaken
  }

  // Nothing tells a page that there's room again, so it has to keep trying.
  task keep_trying {
    run while slot.has_failed

    @based_on = Storage.get(:unsent, key)
    loop {
      await sleep(15s)
      try_again()
    }
  }

  task look_after_each_change {
    run while slot.has_failed
    restart on slot.value

    @last_seen = Storage.get(:unsent, key)
  }

  pub fn try_again() {
    if not slot.has_failed { return }
    slot.change(_ => {})
    @last_seen = Storage.get(:unsent, key)
  }
}
