fn milliseconds(text: Str) -> Int? {
  time = try Time.read(text)
  1000 * time.seconds + time.thousandths
}

test milliseconds {
  "0"        => 0
  "75"       => 75_000
  "1:15"     => 75_000
  "1:15.25"  => 75_250
  "0:00.001" => 1
  "007.05"   => 7050
  "0.5"      => 500
  "600:59"   => 36_059_000
}

test "text that isn't seconds, or minutes and seconds, isn't a time" {
  for text in [
    "", ".", ":", ".5", "5.", "1.2345", "1.0000", "1:5", "1:5.5", "1:005", "1:60", ":15", "1:",
    "1:02:03", "1.5:00", "1.2.3", "-1", "+1", "1:+5", "1.+5", " 1", "1 ", "1e3", "1_0", "1,5", "1s",
    "B", "٣",
  ] {
    expect Time.read(text) is none
  }
}

test "a time reads the same in seconds as in minutes" (seconds: u16, fraction: u16) {
  time = Time { seconds, thousandths: fraction % 1000 }
  expect Time.read("{time}") == time
  expect Time.read("{seconds / 60}:{(seconds % 60).zero_pad(2)}.{time.thousandths.zero_pad(3)}")
    == time
}

fn samples_in(text: Str, rate: Rate) -> Int? { (try Time.read(text)).samples(rate) }

test samples_in {
  "1:15.25", 44_100 => 3_318_525
  "0.005", 44_100   => 221
  "0.015", 44_100   => 662
  "0.499", 1        => 0
  "2.5", 1          => 3
}

test "a time can have any number of digits, and is then longer than any song" {
  text = "{"9".repeat(each(10, 17, 19, 40))}{each("", ":59.999")}"
  expect samples_in(text, each(1, 44_100, (1 << 31) - 1)) is some(count) and count > wav.max_length
}
