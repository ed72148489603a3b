// Plays sounds with the browser's Web Audio.
import browser
import ./schedule { Cue, pulses_in_bar }
import ./synth { Sound, sample_rate }
import ./voice { Voice }

pub port Speaker {
  // A browser allows sound only once this has been called for a click or a key press.
  wake()
  play(sound: Sound, gain: F64)

  // Cuts off whatever `play` has left ringing.
  damp()

  // Repeats these cues every bar, in place of any that were repeating.
  repeat(cues: [Cue])

  // How much of the repeating sound has reached the ear. It's none if there's no sound to go by.
  pulses_heard() -> Size?
}

// Ticks are booked this many seconds ahead, so that the first isn't late.
const lead = 0.03

// A time to stop that never comes, in seconds.
const never_ending = 1e9

data Loop { started: F64, volume: GainNode, sources: List<AudioScheduledSourceNode> }

var audio: AudioContext? = none
var buffers = Map<Sound, AudioBuffer>()
var playing: Loop? = none

// Sounds that are played once all go through this.
var ringing: GainNode? = none

pub data WebSpeaker {}

pub WebSpeaker is Speaker {
  fn wake(self) { wake_audio() }
  fn play(self, sound: Sound, gain: F64) { play_once(sound, gain) }
  fn damp(self) { damp_ringing() }
  fn repeat(self, cues: [Cue]) { replace_loop(cues) }
  fn pulses_heard(self) -> Size? { heard_of_loop() }
}

action wake_audio() {
  overlap if running

  if @audio is none and window.supports("AudioContext") { @audio = AudioContext() }
  context = @audio else return

  // If the browser refuses, the next press tries again, and by then this one's sounds are stale.
  if context.state != :running {
    damp_ringing()
    await context.resume() catch _ {}
  }
}

fn play_once(sound: Sound, gain: F64) {
  context = @audio else return
  source = AudioBufferSourceNode(context, buffer: buffer_of(sound))
  volume = @ringing else new_volume(context)
  @ringing = volume
  trim = GainNode(context, gain: gain)
  trim.connect(volume)
  source.connect(trim)
  source.start()
}

fn damp_ringing() {
  context = @audio else return
  if @ringing is some(volume) { turn_down(volume, context) }
  @ringing = none
}

// Each metronome is a buffer one bar long that loops by itself, so a busy page can't delay a tick.
fn replace_loop(cues: [Cue]) {
  context = @audio else return
  if @playing is some(earlier) { earlier.fade_out(context) }

  // Making a buffer takes a while, so that's done before the clock is read.
  for cue in cues { _ = buffer_of(:tick(cue.voice)) }
  gain = synth.gain_for(cues.map(cue => cue.voice))
  var made = Loop {
    volume: new_volume(context, gain: gain),
    started: context.current_time + lead,
    sources: [],
  }

  for cue in cues { made.add(cue, context) }
  @playing = made
}

// If the page is held up until it's too late for a tick, the voice comes in on a later one.
fn Loop.add(edit self, cue: Cue, context: AudioContext) {
  var tick: Size = cue.delay, notice = 0.0
  while not @start_on_time(cue.voice, @started + F64(tick) / 1000.0, context) {
    tick = cue.next_tick(@pulses_at(context.current_time + notice))

    // This grows so that a page that's held up at every try gets there in the end.
    notice = 2.0 * notice + lead
  }
}

// Starts a voice at just this time, or returns false. A source whose time has passed starts at once
// and stays late for ever, and the page may be held up between any two calls, so no look at the
// clock can rule that out. Instead the voice plays through a gate, which is held open by a latch
// that stops when the voice is due. That's only called off if the voice was started in time, and
// calling it off too late does nothing.
fn Loop.start_on_time(edit self, voice: Voice, time: F64, context: AudioContext) -> Bool {
  gate = GainNode(context, gain: 0.0)
  gate.connect(@volume)
  latch = ConstantSourceNode(context)
  latch.connect(gate.gain)
  latch.start()
  latch.stop(time)

  source = AudioBufferSourceNode(context, buffer: buffer_of(:tick(voice)), loop_value: true)
  source.start(time)
  source.connect(gate)
  if context.current_time < time { latch.stop(never_ending) }

  is_on_time = context.current_time < time
  if is_on_time {
    @sources += [source, latch]
  } else {
    source.stop()
    latch.stop()
  }

  is_on_time
}

fn Loop.pulses_at(self, time: F64) -> Size {
  ((time - @started) * 1000.0).to_int_clamped(0, Size.largest())
}

fn heard_of_loop() -> Size? {
  context = try @audio
  current = try @playing
  if context.state != :running { return none }
  current.pulses_at(time_at_the_ear(context))
}

fn buffer_of(sound: Sound) -> AudioBuffer {
  if @buffers.get(sound) is some(known) { return known }
  buffer = AudioBuffer(length: sample_rate * pulses_in_bar / 1000, sample_rate: sample_rate)
  buffer.copy_to_channel(synth.samples(sound), 0)
  @buffers[sound] = buffer
  buffer
}

fn new_volume(context: AudioContext, gain: F64 = 1.0) -> GainNode {
  volume = GainNode(context, gain: gain)
  volume.connect(context.destination)
  volume
}

// A context that isn't running would keep the fade for later, and play it when it started.
fn turn_down(volume: GainNode, context: AudioContext) {
  if context.state == :running {
    volume.gain.set_target_at_time(0.0, context.current_time, 0.008)
  } else {
    volume.disconnect()
  }
}

fn Loop.fade_out(self, context: AudioContext) {
  turn_down(@volume, context)
  for source in @sources { source.stop(context.current_time + 0.05) }
}

// Wireless headphones can be most of a beat behind the context's own clock.
fn time_at_the_ear(context: AudioContext) -> F64 {
  stamp = context.get_output_timestamp()
  (some(played), some(played_at)) =
    (stamp.context_time, stamp.performance_time) else return context.current_time
  min(played + (window.performance.now() - played_at) / 1000.0, context.current_time)
}
