// The tempo that the listener has chosen, which the browser remembers.
import ./speaker { Speaker }
import ./tempo { Step, from_saved, stepped }

const tempo_key = "tempo"

// What's saved is read just once, so a tab that's open keeps its own.
pub var tempo = from_saved(Storage.get(:local, tempo_key))

// The transport counts pulses, so the bar goes on from where it was.
pub fn change_tempo(step: Step) {
  // This function saves nothing but the tempo, and only asks the speaker to retime. These claims
  // don't cover what a task does about the new tempo, so it's only tested that no loop restarts.
  claim before Storage.set(_, key, _) { key == "tempo" }
  claim never uses Speaker except [Speaker.retime]

  next = stepped(@tempo, step) else return
  @tempo = next
  Speaker.retime(next)

  // If the browser won't keep it, it still holds until a reload.
  _ = Storage.set(:local, tempo_key, "{next}")
}
