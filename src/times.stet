// The times that people type, such as 75, 1:15 or 1:15.25.
import ./wav { Rate }

// No WAV file lasts this many seconds, even at one sample a second. So every longer time has the
// same effect as this one, and is read as it.
const endless = wav.max_length + 1

pub data Time { seconds: Int, thousandths: Int = 0 }
  where 0 <= seconds <= endless, 0 <= thousandths <= 999

pub Time is Shown {
  fn text(self) -> Text {
    if @thousandths == 0 { "{@seconds}" } else { "{@seconds}.{@thousandths.zero_pad(3)}" }
  }
}

pub Time is FromText {
  misfit = "must be a time, such as 75, 1:15 or 1:15.25"

  fn read(text: Str) -> Time? {
    (clock, decimals) = text.cut('.')
    thousandths = if decimals is some(digits) { try read_decimals(digits) } else { 0 }
    Time { seconds: min(try read_seconds(clock), endless), thousandths }
  }
}

fn read_seconds(clock: Str) -> Int? {
  (before, after) = clock.cut(':')
  first = try before.parse_size_clamped()
  digits = after else return first
  if digits.size != 2 { return none }
  60 * first + try digits.parse_digits_max(10, 59)
}

fn read_decimals(digits: Str) -> Int? {
  if not 1 <= digits.size <= 3 { return none }
  digits.pad_end(3, '0').parse_digits(10)
}

pub fn Time.samples(self, rate: Rate) -> Int {
  // It's the nearest whole number, with halves going up.
  claim 1000 * result - 500 <= (1000 * @seconds + @thousandths) * rate < 1000 * result + 500

  @seconds * rate + (@thousandths * rate + 500) / 1000
}
