// Plays sounds with the browser's Web Audio.
import browser
import ./schedule { Cue }
import ./synth { Sound, sample_rate }
import ./tempo { Tempo, bar_samples, bar_seconds, pulses_a_second, slowest }

pub port Speaker {
  // A browser allows sound only once this has been called for a click or a key press.
  wake()
  play(sound: Sound, gain: F64)

  // Cuts off whatever `play` has left ringing.
  damp()

  // Repeats these cues every bar, in place of any that were repeating.
  repeat(cues: [Cue], tempo: Tempo)

  // The same cues go on from where they are, at this tempo, and so does the count of their pulses.
  retime(tempo: Tempo)

  // How much of the repeating sound has reached the ear. It's none if there's no sound to go by.
  pulses_heard() -> Size?
}

// Ticks are booked this many seconds ahead, so that the first isn't late.
const lead = 0.03

// A time to stop that never comes, in seconds.
const never_ending = 1e9

// From this time, by which this many pulses have gone by, a loop runs at this tempo.
data Pace { time: F64, pulses: Size, tempo: Tempo }

// `paces` has each that it has run at, since the ear may still be hearing an earlier one.
data Loop {
  cues: List<Cue>,
  paces: List<Pace>,
  volume: GainNode,
  sources: List<(Cue, AudioScheduledSourceNode)> = [],
}

var audio: AudioContext? = none
var buffers = Map<Sound, AudioBuffer>()
var playing: Loop? = none

// Sounds that are played once all go through this.
var ringing: GainNode? = none

pub data WebSpeaker {}

pub WebSpeaker is Speaker {
  fn wake(self) { wake_audio() }
  fn play(self, sound: Sound, gain: F64) { play_once(sound, gain) }
  fn damp(self) { damp_ringing() }
  fn repeat(self, cues: [Cue], tempo: Tempo) { replace_loop(cues, tempo) }
  fn retime(self, tempo: Tempo) { retime_loop(tempo) }
  fn pulses_heard(self) -> Size? { heard_of_loop() }
}

action wake_audio() {
  overlap if running

  if @audio is none and window.supports("AudioContext") { @audio = AudioContext() }
  context = @audio else return

  // If the browser refuses, the next press tries again, and by then this one's sounds are stale.
  if context.state != :running {
    damp_ringing()
    await context.resume() catch _ {}
  }
}

fn play_once(sound: Sound, gain: F64) {
  context = @audio else return
  source = AudioBufferSourceNode(context, buffer: buffer_of(sound))
  volume = @ringing else new_volume(context)
  @ringing = volume
  trim = GainNode(context, gain: gain)
  trim.connect(volume)
  source.connect(trim)
  source.start()
}

fn damp_ringing() {
  context = @audio else return
  if @ringing is some(volume) { turn_down(volume, context) }
  @ringing = none
}

// Each metronome is a bar of a buffer that loops by itself, so a busy page can't delay a tick.
fn replace_loop(cues: [Cue], tempo: Tempo) {
  context = @audio else return
  if @playing is some(earlier) { earlier.fade_out(context) }

  // Making a buffer takes a while, so that's done before the clock is read.
  for cue in cues { _ = buffer_of(:tick(cue.voice)) }
  gain = synth.gain_for(cues.map(cue => cue.voice))
  var made = Loop {
    cues,
    volume: new_volume(context, gain: gain),
    paces: [Pace { time: context.current_time + lead, pulses: 0, tempo }],
  }

  for cue in cues { made.add(cue, context) }
  @playing = made
}

// Each voice rings on until its next tick would have come, and a new source takes over from that
// tick. So none is lost or heard twice.
fn retime_loop(tempo: Tempo) {
  context = @audio else return
  var current = copy @playing else return
  before = current.pace()
  pulses = before.pulses_at(context.current_time + lead)
  for (cue, source) in current.sources { source.stop(before.time_of(cue.next_tick(pulses))) }
  current.sources = []
  current.paces.push(Pace { time: before.time_of(pulses), pulses, tempo })
  for cue in copy current.cues { current.add(cue, context) }
  @playing = current
}

fn Loop.pace(self) -> Pace { @paces.last() else panic("a loop starts with one") }

// If the page is held up until it's too late for a tick, the voice comes in on a later one.
fn Loop.add(edit self, cue: Cue, context: AudioContext) {
  var tick = cue.next_tick(@pace().pulses), notice = 0.0
  while not @start_on_time(cue, @pace().time_of(tick), context) {
    tick = cue.next_tick(@pace().pulses_at(context.current_time + notice))

    // This grows so that a page that's held up at every try gets there in the end.
    notice = 2.0 * notice + lead
  }
}

// Starts a voice at just this time, or returns false. A source whose time has passed starts at once
// and stays late for ever, and the page may be held up between any two calls, so no look at the
// clock can rule that out. Instead the voice plays through a gate, which is held open by a latch
// that stops when the voice is due. That's only called off if the voice was started in time, and
// calling it off too late does nothing.
fn Loop.start_on_time(edit self, cue: Cue, time: F64, context: AudioContext) -> Bool {
  gate = GainNode(context, gain: 0.0)
  gate.connect(@volume)
  latch = ConstantSourceNode(context)
  latch.connect(gate.gain)
  latch.start()
  latch.stop(time)

  source = AudioBufferSourceNode(
    context,
    buffer: buffer_of(:tick(cue.voice)),
    loop_value: true,
    loop_end: bar_seconds(@pace().tempo),
  )
  source.start(time)
  source.connect(gate)
  if context.current_time < time { latch.stop(never_ending) }

  is_on_time = context.current_time < time
  if is_on_time {
    @sources += [(cue, source), (cue, latch)]
  } else {
    source.stop()
    latch.stop()
  }

  is_on_time
}

fn Pace.pulses_at(self, time: F64) -> Size {
  @pulses + ((time - @time) * pulses_a_second(@tempo)).to_int_clamped(0, Size.largest())
}

fn Pace.time_of(self, pulses: Size) -> F64 {
  @time + F64(pulses - @pulses) / pulses_a_second(@tempo)
}

fn heard_of_loop() -> Size? {
  context = try @audio
  current = try @playing
  if context.state != :running { return none }
  time = time_at_the_ear(context)
  current.paces.last_where(pace => pace.time <= time)?.pulses_at(time) else 0
}

// A tempo changes only how much of a buffer loops, so a voice keeps its pitch.
fn buffer_of(sound: Sound) -> AudioBuffer {
  if @buffers.get(sound) is some(known) { return known }
  buffer = AudioBuffer(length: bar_samples(slowest), sample_rate: sample_rate)
  buffer.copy_to_channel(synth.samples(sound), 0)
  @buffers[sound] = buffer
  buffer
}

fn new_volume(context: AudioContext, gain: F64 = 1.0) -> GainNode {
  volume = GainNode(context, gain: gain)
  volume.connect(context.destination)
  volume
}

// A context that isn't running would keep the fade for later, and play it when it started.
fn turn_down(volume: GainNode, context: AudioContext) {
  if context.state == :running {
    volume.gain.set_target_at_time(0.0, context.current_time, 0.008)
  } else {
    volume.disconnect()
  }
}

fn Loop.fade_out(self, context: AudioContext) {
  turn_down(@volume, context)
  for (_, source) in @sources { source.stop(context.current_time + 0.05) }
}

// Wireless headphones can be most of a beat behind the context's own clock.
fn time_at_the_ear(context: AudioContext) -> F64 {
  stamp = context.get_output_timestamp()
  (some(played), some(played_at)) =
    (stamp.context_time, stamp.performance_time) else return context.current_time
  min(played + (window.performance.now() - played_at) / 1000.0, context.current_time)
}
