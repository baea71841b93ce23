// Which passage of a song `play` and `base` write.
import cli
import ./marks { Mark }
import ./practice { Practice }
import ./times { Time }
import ./wav { Length }

type Repeats = Int where 1 <= it <= 99

// The options that the two commands share.
pub data Request {
  from: Text? = none,                // where to start, such as 1:15.25 or B (the start by default)
  to: Text? = none,                  // stop just before this (the end by default)
  section: Text? = none,             // play from this mark to the next
  lead: Time = Time { seconds: 0 },  // start this much earlier
  repeat: Repeats = 1,               // write the passage this many times, each with its lead
  gap: Time = Time { seconds: 1 },   // the seconds between repeats, which are silent but for fades
  fade: Time = Time { seconds: 0 },  // fade in for this long before the passage, and out after it
}
  where section is none or (from is none and to is none),
    "--section can't be given with --from or --to"

pub Request is cli.Cli {
  from as "--from TIME|MARK",
  to as "--to TIME|MARK",
  section as "--section MARK",
  lead as "--lead TIME",
  repeat as "--repeat N",
  gap as "--gap TIME",
  fade as "--fade TIME"
}

// The song's samples in `start..end`.
pub data Span { start: Size, end: Size } where start < end

// What to write: a span, `repeat` times, with `gap` samples between them. The fades are how many of
// the song's samples are heard just before the span, and just after it.
pub data Selection { span: Span, repeat: Repeats, gap: Int, fade_in: Size = 0, fade_out: Size = 0 }
  where gap >= 0

// The samples before, between or after the times through. They're silent but for a fade out that
// starts with them, and a fade in that ends with them.
pub data Pause { length: Int, fade_out: Size = 0, fade_in: Size = 0 } where length >= 0

pub data BadRequest { message: Text }

pub fn whole(song: Practice) -> Span { Span { start: 0, end: song.length } }

// How many samples are written, or none if a WAV file can't hold them.
pub fn Selection.length(self) -> Length? {
  passages = i128(@span.end - @span.start) * @repeat
  Length.of(passages + i128(@gap) * (@repeat - 1) + @fade_in + @fade_out)
}

// What the sample that's `k` places outside a passage is multiplied by, in units of 1 / `fade`.
spec fn fade_factor(fade: Int, k: Int) -> Int { max(fade - k, 0) }

// The pause that comes once the span has been played this many times.
pub fn Selection.pause_after(self, turns: Int) -> Pause {
  // Whatever the fades, the repeats are a gap apart. Each fade is whole if it fits, and otherwise
  // is as long as will fit.
  claim if turns != 0 and turns != @repeat {
    result.length == @gap
      and result.fade_out
        == (if fade_factor(@fade_out, @gap + 1) == 0 { @fade_out } else { @gap + 1 })
      and result.fade_in == (if fade_factor(@fade_in, @gap + 1) == 0 { @fade_in } else { @gap + 1 })
  }

  // The file opens with a whole fade in, and closes with a whole fade out.
  claim if turns == 0 {
    result.length == @fade_in and result.fade_in == @fade_in and result.fade_out == 0
  }

  claim if turns == @repeat {
    result.length == @fade_out and result.fade_out == @fade_out and result.fade_in == 0
  }

  // A fade is never cut off with a click, since it's silent by the pause's far end.
  claim every k: Int {
    if k > result.length {
      fade_factor(result.fade_out, k) == 0 and fade_factor(result.fade_in, k) == 0
    }
  }

  // Two fades that overlap are no louder than the song, since their factors add up to at most 1.
  claim every k in 1..=result.length {
    fade_factor(result.fade_out, k) * result.fade_in
        + fade_factor(result.fade_in, result.length + 1 - k) * result.fade_out
      <= result.fade_out * result.fade_in
  }

  if turns == 0 { return Pause { length: @fade_in, fade_in: @fade_in } }
  if turns == @repeat { return Pause { length: @fade_out, fade_out: @fade_out } }

  // A longer fade would be heard over the next or the previous time through, which has to be just
  // the song. The one sample that's left to reach it is the fade's outermost, which is silent.
  room = @gap + 1
  Pause { length: @gap, fade_out: min(@fade_out, room), fade_in: min(@fade_in, room) }
}

// Whether `--from` or `--to`, which defaults to `usual`, stands for this sample.
spec fn stands_for(option: Text?, usual: Int, song: Practice, sample: Int) -> Bool {
  place = option else return sample == usual
  if Time.read(place) is some(time) { return sample == time.samples(song.rate) }
  any mark in song.marks { mark.name == place and mark.sample == sample }
}

// Whether a section runs from its mark to the next one, or else to the end.
spec fn is_section(name: Str, song: Practice, from: Int, to: Int) -> Bool {
  from < to
    and any mark in song.marks { mark.name == name and mark.sample == from }
    and (to == song.length or any mark in song.marks { mark.sample == to })
    and every mark in song.marks { not from < mark.sample < to }
}

spec fn Request.asks_for(self, song: Practice, from: Int, to: Int) -> Bool {
  if @section is some(name) { return is_section(name, song, from, to) }
  stands_for(@from, 0, song, from) and stands_for(@to, song.length, song, to)
}

pub fn Request.select(self, song: Practice) -> Selection {
  // It's what was asked for, and is only refused if that's empty or too long for a WAV file.
  claim every from: Int {
    every to: Int {
      if @asks_for(song, from, to) {
        (start, end) = (max(from - @lead.samples(song.rate), 0), min(to, song.length))
        gap = @gap.samples(song.rate)
        fade = @fade.samples(song.rate)
        (fade_in, fade_out) = (min(fade, start), min(fade, song.length - end))
        total = fade_in + @repeat * (end - start) + (@repeat - 1) * gap + fade_out
        if from < end and total <= wav.max_length {
          succeeds
            and result.span.start == start
            and result.span.end == end
            and result.repeat == @repeat
            and result.gap == gap
            and result.fade_in == fade_in
            and result.fade_out == fade_out
        } else {
          fails
        }
      }
    }
  }

  // Whatever is asked for, nothing outside the song is played, and a WAV file can hold it all.
  claim if succeeds {
    result.fade_in <= result.span.start
      and result.span.end + result.fade_out <= song.length
      and result.length() is not none
  }

  (from, to) = @bounds(song)
  end = min(to, song.length)
  if from >= end {
    fail BadRequest {
      message: "the passage is empty: it must start before it stops, and before the song ends",
    }
  }

  span = Span { start: max(from - @lead.samples(song.rate), 0), end }
  fade = @fade.samples(song.rate)
  selected = Selection {
    span,
    repeat: @repeat,
    gap: @gap.samples(song.rate),
    fade_in: min(fade, span.start),
    fade_out: min(fade, song.length - end),
  }

  if selected.length() is none {
    extras = if fade == 0 { "repeats and gaps" } else { "repeats, gaps and fades" }
    fail BadRequest { message: "with its {extras}, the passage is too long for a WAV file" }
  }

  selected
}

// Where the passage is asked to start and stop, which may be in any order, or after the song.
fn Request.bounds(self, song: Practice) -> (Int, Int) {
  claim if succeeds { @asks_for(song, result.0, result.1) }
  claim every from: Int {
    every to: Int {
      if @asks_for(song, from, to) { succeeds and result.0 == from and result.1 == to }
    }
  }

  if @section is some(name) {
    at = find_mark(name, song.marks)
    return (song.marks[at].sample, song.marks.get(at + 1)?.sample else song.length)
  }

  from = if @from is some(place) { sample_at("--from", place, song) } else { 0 }
  to = if @to is some(place) { sample_at("--to", place, song) } else { song.length }
  (from, to)
}

fn sample_at(option: Str, place: Str, song: Practice) -> Int {
  if Time.read(place) is some(time) { return time.samples(song.rate) }
  if marks.Name.of(place) is none {
    fail BadRequest {
      message: "{option} {place} isn't a mark's name, or a time such as 75, 1:15 or 1:15.25",
    }
  }

  song.marks[find_mark(place, song.marks)].sample
}

fn find_mark(name: Str, known: [Mark]) -> Int {
  if known.find_where(mark => mark.name == name) is some(at) { return at }
  names = known.map(mark => mark.name).join(", ")
  others = if known.is_empty() { "the song has no marks" } else { "the marks are {names}" }
  fail BadRequest { message: "there's no mark named {name}; {others}" }
}
