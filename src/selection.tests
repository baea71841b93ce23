import ./practice { Block }

// At this rate a thousandth of a second is one sample.
fn lasting(length: Length) -> Practice {
  blocks = List.filled(practice.block_count(1000, length), Block { mix: [], map: [] })
  Practice { names: ["alto"], rate: 1000, length, blocks }
}

fn time_of(samples: Int) -> Time {
  Time { seconds: samples / 1000, thousandths: samples % 1000 }
}

test "the output can fill a WAV file, and not be one sample longer" {
  gap = wav.max_length - 2 * 5000
  request = Request { repeat: 2, gap: time_of(gap) }
  expect request.select(lasting(5000)).length() == wav.max_length
  expect Request { ..request, gap: time_of(gap + 1) }.select(lasting(5000)) fails BadRequest { .. }
}

test "the first fade in and the last fade out count toward the limit of a WAV file" {
  gap = wav.max_length - 2 * 1000 - 300 - 500
  request = Request { from: "0.3", to: "1.3", repeat: 2, gap: time_of(gap), fade: time_of(500) }
  expect request.select(lasting(5000)).length() == wav.max_length
  expect Request { ..request, fade: time_of(501) }.select(lasting(5000)) fails BadRequest { .. }
}

test "a gap that's never played doesn't shorten the fades" {
  selected =
    Request { from: "2", to: "3", gap: time_of(0), fade: time_of(500) }.select(lasting(5000))
  expect selected.pause_after(0) == Pause { length: 500, fade_in: 500 }
  expect selected.pause_after(1) == Pause { length: 500, fade_out: 500 }
}

test "the lead counts toward the limit of a WAV file, every time through" {
  song = lasting(30_000_000)
  request = Request { from: "29000", repeat: 99, gap: time_of(0) }
  expect request.select(song).length() == 99_000_000
  expect Request { ..request, lead: time_of(21_000_000) }.select(song) fails BadRequest { .. }
}
