// Makes every sound from arithmetic, as a list of samples.
import math { tau }
import random
import ./voice { Voice }

pub const sample_rate = 44_100

// A rumble is a board rolling, and a swell is the chord that greets a win. Neither is like a tick.
pub type Sound = tick(Voice) | rumble | swell

// A sound has died away by then. The fastest bars are shorter, and cut off the last whisper of a
// bell as it's struck again.
const seconds_long = 1.8

// This leaves room for the whole stage of any piece or encore to tick at once without clipping.
const loudness = 0.24

// A composed piece can be louder, as six drums are, and is turned down by this much so as not to
// clip.
pub fn gain_for(voices: [Voice]) -> F64 {
  // Every tick is at its loudest by then.
  waves = voices.map(voice => samples(:tick(voice), seconds: 0.05))
  var peak = 0.0
  for i in 0..(waves.first()?.size else 0) {
    peak = max(peak, math.sum_of(waves, wave => F64(wave[i])).abs())
  }

  if peak < 1.0 { 1.0 } else { 0.95 / peak }
}

pub fn samples(sound: Sound, seconds: F64 = seconds_long) -> List<F32> {
  var rng = random.new(1), hiss = 0.0, murmur = 0.0
  var made = List<F32>()
  for i in 0..(seconds * F64(sample_rate)).to_int_clamped(0, 1_000_000) {
    time = F64(i) / F64(sample_rate)
    noise = 2.0 * rng.float() - 1.0
    hiss += 0.35 * (noise - hiss)
    murmur += 0.03 * (noise - murmur)
    level = match sound {
      :tick(voice) => tick(voice, time, hiss - murmur)
      :rumble => rumble(time, murmur)
      :swell => swell(time)
    }

    // A wave that starts or stops dead makes a click.
    edges = min(1.0, min(time / 0.0005, (seconds_long - time) / 0.2))
    made.push(F32(loudness * level * edges))
  }

  made
}

fn tick(voice: Voice, time: F64, noise: F64) -> F64 {
  match voice {
    :drum => drum(time, noise)
    :clap => clap(time, noise)
    :block => 0.6 * ring(time, 880.0, 0.035) + 0.25 * ring(time, 2270.0, 0.012)
    :low_bell => bell(time, 349.23)
    :middle_bell => bell(time, 440.0)
    :high_bell => bell(time, 523.25)
    :top_bell => bell(time, 698.46)
  }
}

fn decay(time: F64, life: F64) -> F64 { (-time / life).exp() }

fn ring(time: F64, hertz: F64, life: F64) -> F64 { (tau * hertz * time).sin() * decay(time, life) }

// The pitch drops quickly, as a drumskin's does. Overdriving it adds overtones, which let a small
// speaker play it.
fn drum(time: F64, noise: F64) -> F64 {
  turns = 68.0 * time + 5.5 * (1.0 - decay(time, 0.025))
  0.85 * (2.5 * (tau * turns).sin() * decay(time, 0.07) + noise * decay(time, 0.004)).tanh()
}

// Several hands never land quite together.
fn clap(time: F64, noise: F64) -> F64 {
  hands = if time < 0.02 { decay(time % 0.01, 0.004) } else { decay(time - 0.02, 0.05) }
  0.8 * (2.2 * noise * hands + 0.3 * ring(time, 210.0, 0.03)).tanh()
}

fn bell(time: F64, hertz: F64) -> F64 {
  0.46 * ring(time, hertz, 0.36)
    + 0.16 * ring(time, 2.0 * hertz, 0.2)
    + 0.14 * ring(time, 4.01 * hertz, 0.07)
    + 0.08 * ring(time, 6.8 * hertz, 0.02)
}

fn rumble(time: F64, murmur: F64) -> F64 {
  bumps = 0.7 + 0.3 * (tau * 26.0 * time).sin()
  2.6 * murmur * bumps * hump(time, 0.45)
}

fn swell(time: F64) -> F64 {
  chord = [174.61, 261.63, 349.23, 440.0, 523.25]
  waves =
    math.sum_of(chord, hertz => (tau * hertz * time).sin() + (tau * hertz * 1.004 * time).sin())
  0.06 * waves * hump(time, seconds_long)
}

// Rises smoothly from nothing, and is back there after `length` seconds.
fn hump(time: F64, length: F64) -> F64 {
  if time < length { (1.0 - (tau * (time / length).sqrt()).cos()) / 2.0 } else { 0.0 }
}
