import ./encore
import ./program

fn peak(wave: [F32]) -> F64 { wave.map(sample => F64(sample).abs()).max() else 0.0 }

fn during(wave: [F32], from_ms: Int, to_ms: Int) -> [F32] {
  wave[from_ms * sample_rate / 1000..to_ms * sample_rate / 1000]
}

test "a tick is loud at once, and never swells again into what might be another" {
  wave = samples(:tick(Voice.all[each(0..7)]))
  expect peak(during(wave, 0, 5)) > 0.1
  for beat in 1..7 {
    expect peak(during(wave, 250 * beat, 250 * beat + 250))
      <= 0.55 * peak(during(wave, 250 * beat - 250, 250 * beat))
  }
}

test "a rumble and a swell come in gently, and can't be taken for ticks" {
  wave = samples(each(Sound.rumble, Sound.swell))
  expect peak(wave) > 0.05 and peak(during(wave, 0, 5)) < 0.02
}

test "each bell has its pitch in a chord of F major" {
  (voice, hertz) = each(
    (Voice.low_bell, 349),
    (Voice.middle_bell, 440),
    (Voice.high_bell, 523),
    (Voice.top_bell, 698),
  )
  wave = during(samples(:tick(voice)), 600, 1600)
  var rises = 0
  for i in 1..wave.size {
    if wave[i - 1] < 0.0 and wave[i] >= 0.0 { rises += 1 }
  }

  expect (rises - hertz).abs() <= 1
}

test "no stage clips when all of it ticks at once" {
  waves = Voice.all.map(voice => samples(:tick(voice)))
  for piece in program.pieces + List.filled_by(80, i => encore.piece(i + 1)) {
    together = List.filled_by(sample_rate / 4, i => {
      F32(math.sum_of(piece.puzzle.stack.voices, voice => F64(waves[Int(voice)][i])))
    })

    expect peak(together) < 1.0 and gain_for(piece.puzzle.stack.voices) == 1.0
  }
}

test "nor does any that can be composed, once it's turned down" {
  set_time_limit(120s)
  waves = Voice.all.map(voice => samples(:tick(voice), seconds: 0.25))
  var stages: List<List<Voice>> = [[]]
  for _ in 0..6 {
    stages = stages.flat_map(stage => {
      Voice.all
        .filter(voice => stage.all(it => Int(it) <= Int(voice)))
        .map(voice => stage + [voice])
    })

    for stage in stages {
      together = List.filled_by(sample_rate / 4, i => {
        F32(math.sum_of(stage, voice => F64(waves[Int(voice)][i])))
      })

      expect peak(together) * gain_for(stage) < 1.0 and gain_for(stage) > 0.7
    }
  }

  expect stages.size == 924 and gain_for(List.filled(6, Voice.drum)) < 1.0
}

// A wave that crosses zero more often sounds higher.
test "the drum is low, the wood block is high, and the clap is a hiss above both" {
  crossings = [Voice.drum, :block, :clap].map(voice => {
    wave = during(samples(:tick(voice)), 20, 70)
    List.filled_by(wave.size - 1, i => i).count(i => wave[i] * wave[i + 1] < 0.0)
  })

  expect crossings[0] < 20 and 80 < crossings[1] < 120 and crossings[2] > 200
}
