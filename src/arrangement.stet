// Lays out a passage as a WAV file, with its repeats, its pauses and its fades.
import ./player { Playback }
import ./selection { Pause, Selection, Span }
import ./wav

// A gap or a fade can last for hours, so a pause is written this many samples at a time.
const pause_piece = 1 << 16

// Returns what to multiply the whole song by, so that it doesn't clip.
pub fn gain_to_fit(peak: F32) -> F32 {
  if peak > wav.max_output { wav.max_output / peak } else { 1.0 }
}

pub fn write_wav<E>(playback: Playback, selected: Selection, gain: F32, add: fn([u8]) fails E) {
  // Every time through is the same span, and there's one pause before each and one after the last.
  claim before write_passage(source, span, given_gain, _) {
    identical(source, playback)
      and span == selected.span
      and identical(given_gain, gain)
      and write_pause.calls.size == write_passage.calls.size + 1
  }

  claim before write_pause(source, span, pause, given_gain, _) {
    identical(source, playback)
      and span == selected.span
      and identical(given_gain, gain)
      and pause == selected.pause_after(write_passage.calls.size)
  }

  claim if succeeds {
    write_passage.calls.size == selected.repeat and write_pause.calls.size == selected.repeat + 1
  }

  length = selected.length() else panic("a selection that's too long was refused")
  add(wav.header(playback.song.rate, length, wav.stamp_size))
  for turn in 0..selected.repeat {
    write_pause(playback, selected.span, selected.pause_after(turn), gain, add)
    write_passage(playback, selected.span, gain, add)
  }

  write_pause(playback, selected.span, selected.pause_after(selected.repeat), gain, add)
  add(wav.stamp(length))
}

fn write_passage<E>(playback: Playback, passage: Span, gain: F32, add: fn([u8]) fails E) {
  claim before Playback.each_stretch(source, span, _) {
    identical(source, playback) and span == passage
  }

  claim if succeeds { Playback.each_stretch.calls.size == 1 }

  playback.each_stretch(passage, samples => add(wav.encode(samples, gain)))
}

fn write_pause<E>(
  playback: Playback,
  passage: Span,
  pause: Pause,
  gain: F32,
  add: fn([u8]) fails E,
) {
  // Whatever its fades are, it's written in pieces that come to just its length.
  claim before wav.encode(samples, _) {
    samples.size == min(pause_piece, pause.length - pause_piece * wav.encode.calls.size)
  }

  claim if succeeds { wav.encode.calls.size == pause.length.ceil_div(pause_piece) }

  for done in 0..pause.length by pause_piece {
    invariant done == pause_piece * wav.encode.calls.size

    var piece = List.filled(min(pause_piece, pause.length - done), F32(0))
    add_fade(playback, passage, pause.fade_out, passage.end + done, edit piece)
    add_fade(playback, passage, pause.fade_in, passage.start - pause.length + done, edit piece)
    add(wav.encode(piece, gain))
  }
}

// Adds what `piece` holds of a fade that lasts `length` samples. The piece is on one side of the
// passage, and starts at the song's sample `first`, though it may reach beyond the song.
fn add_fade(playback: Playback, passage: Span, length: Size, first: Int, edit piece: [F32]) {
  require first + piece.size <= passage.start or first >= passage.end

  start = max(first, passage.start - length)
  end = min(first + piece.size, passage.end + length)
  if start >= end { return }

  var at = start
  playback.each_stretch(
    Span { start, end },
    samples => for sample in samples {
      places_outside = if at < passage.start { passage.start - at } else { at + 1 - passage.end }
      piece[at - first] += sample * F32(F64(length - places_outside) / F64(length))
      at += 1
    },
  )
}
