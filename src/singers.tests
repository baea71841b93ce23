// Made-up sounds for the tests. Notes are sung at a low rate, so that they're quick.
import math { tau }
import random

pub const rate = 3000

// A pitch in Hz, held from one second to another. It has two harmonics, and fades in and out.
pub data Note { pitch: F64, from: F64, to: F64, height: F64 = 0.15 }

pub fn sing(notes: [Note], length: Int) -> List<F32> {
  List.filled_by(length, n => {
    time = F64(n) / F64(rate)
    var sample = 0.0
    for note in notes {
      fade = (min(time - note.from, note.to - time) / 0.03).clamp(0.0, 1.0)
      phase = tau * note.pitch * time
      if fade > 0.0 {
        sample += note.height * fade * (phase.sin() + 0.5 * (2.0 * phase).sin())
      }
    }

    F32(sample)
  })
}

// One note that lasts for the whole recording.
pub fn hold(pitch: F64, length: Int, height: F64 = 0.15) -> List<F32> {
  sing([Note { pitch, from: 0.0, to: F64(length) / F64(rate), height }], length)
}

// A sine wave.
pub fn tone(pitch: F64, height: F64, length: Int, sample_rate: Int) -> List<F64> {
  List.filled_by(length, n => height * (tau * pitch * F64(n) / F64(sample_rate)).sin())
}

pub fn square_wave(period: Int, height: F32, length: Int) -> List<F32> {
  List.filled_by(length, n => if n % period < period / 2 { height } else { -height })
}

// White noise, at up to half of full scale.
pub fn noise(edit rng: random.Rng, length: Int) -> List<F32> {
  List.filled_by(length, _ => F32(rng.float() - 0.5))
}

// Single cycles of 8-bit samples, in which silence is 128.
pub const hum: [u8] = [48, 80, 112, 126, 112, 80, 48, 40]
pub const buzz: [u8] = [64, 64, 64, 64, 112, 112, 112, 112]

pub fn height_at(decibels: F64) -> F64 { F64(10).pow(decibels / 20.0) }

// The exact mix of some parts, each at a gain.
pub fn mixed(parts: [List<F32>], gains: [F32]) -> List<F32> {
  var mix = List<F32>()
  for part, samples in parts {
    mix.grow_to(max(mix.size, samples.size), 0.0)
    for n, sample in samples { mix[n] += gains[part] * sample }
  }

  mix
}

// How far the wanted sound is above the error, in decibels.
pub fn closeness(heard: [F32], wanted: [F32]) -> F64 {
  require heard.size == wanted.size

  var signal = 0.0, error = 0.0
  for n, sample in wanted {
    signal += F64(sample).powi(2)
    error += F64(sample - heard[n]).powi(2)
  }

  10.0 * (signal / error).log10()
}
