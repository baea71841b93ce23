import ./drawn_songs { drawn_song }
import ./practice { Block }

// A block lasts 1.024 s at this rate, and the first starts 0.064 s before the song.
const rate = 8000

fn lasting(seconds: Int) -> Practice {
  count = practice.block_count(rate, seconds * rate)
  blocks = List.filled(count, Block { mix: [], map: [] })
  Practice { names: ["alto", "bass"], rate, length: seconds * rate, blocks }
}

fn reported(block: Int, end_block: Int) -> Text {
  song = lasting(4000)
  poor_run(
    song,
    PoorRun { part: 1, block, end_block, percent: 34, rival: 0 },
    selection.whole(song),
  )
}

test reported {
  0, 1       => "0:00.0-0:01.0  bass is poorly separated from alto (34% astray)"
  58, 59     => "0:59.3-1:00.4  bass is poorly separated from alto (34% astray)"
  125, 600   => "2:07.9-10:14.3  bass is poorly separated from alto (34% astray)"
  3600, 3907 => "61:26.3-66:40.0  bass is poorly separated from alto (34% astray)"
}

test "a time reads back to the nearest tenth of a second" (sample: u32) {
  (minutes, some(rest)) = clock_time(lasting(1), sample).cut(':') else panic("there's a colon")
  (some(whole), some(part)) = (minutes.to_float(), rest.to_float()) else panic("they're numbers")
  expect rest.size == 4 and part < 60.0
  expect (60.0 * whole + part).is_near(F64(sample) / F64(rate), 0.0501)
}

test "a time that rounds up carries into the minutes" {
  expect clock_time(lasting(1), 60 * rate - 1) == "1:00.0"
}

test "the summary adds up all the blocks" {
  // The first map is one cell, and the second is two. A kilobit is 125 bytes.
  maps: List<List<u8>> = [[0b00_1_11111, 0b1_00000_00], [0b11_010_010, 0b01_111_101, 0b00_01000_0]]
  blocks = maps.map(map => Block { mix: List.filled(625, u8(0)), map })
  song = Practice { names: ["alto", "bass"], rate, length: 10_000, blocks }
  expect summary(song).lines() == [
    "parts   alto, bass",
    "length  0:01.3 at 8000 Hz",
    "mix     1,250 bytes, 8.0 kbit/s",
    "maps    5 bytes, 0.0 kbit/s, 3 cells",
  ]
}

test "a name can't control the terminal, or add a line" {
  song = Practice { ..drawn_song(1, 1000, 2, 1), names: ["\u{1b}[2J", "a\nb"] }
  var listing = List<u8>()
  cells(song, line => listing.extend(line))
  found = PoorRun { part: 0, block: 0, end_block: 1, percent: 50, rival: 1 }
  poor = poor_run(song, found, selection.whole(song))
  for text in [summary(song), poor, listing.utf8_lossy()] {
    expect not text.contains("\u{1b}") and not text.contains("a\nb")
  }
}

test "a name can't add a column" {
  song = Practice { ..drawn_song(1, 1000, 2, 1), names: ["a\tb", "c"] }
  var listing = List<u8>()
  cells(song, line => listing.extend(line))
  expect listing.utf8_lossy().lines().all(line => line.count("\t") == 5)
}
