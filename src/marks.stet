// Rehearsal marks, which name places in a song.
import ./times { Time }
import ./wav { Length, Rate }

pub const max_marks = 1000

pub type Name = Text where is_name(it)

pub data Mark { name: Name, sample: Int }

// A mark as the director gives it, before the song's rate is known.
pub data Given { name: Name, time: Time }

pub data BadMark { message: Text }

fn is_name(text: Str) -> Bool {
  1 <= text.size <= 32
    and text[0].is_letter()
    and text.bytes.all(byte => byte.is_letter() or byte.is_digit() or byte == '-')
}

// Reads a mark such as B=1:15.
pub fn read(text: Str) -> Given {
  (before, after) = text.cut('=')
  name = Name.of(before) else fail BadMark {
    message: "--mark {text} needs a name of 1 to 32 letters, digits and hyphens, a letter first",
  }

  if after is some(clock) and Time.read(clock) is some(time) { return Given { name, time } }
  fail BadMark { message: "--mark {text} needs a time, such as {name}=75 or {name}=1:15.25" }
}

// Whether a song can have these marks: in order of time, inside it, and with different names.
pub fn fit(marks: [Mark], length: Length) -> Bool {
  marks.size <= max_marks and every i, mark in marks {
    0 <= mark.sample < length
      and marks[..i].all(earlier => earlier.sample < mark.sample and earlier.name != mark.name)
  }
}

// Each is before the song's end, and no two have the same name or sample.
spec fn are_allowed(given: [Given], rate: Rate, length: Length) -> Bool {
  every i, one in given {
    one.time.samples(rate) < length and every other in given[..i] {
      other.name != one.name and other.time.samples(rate) != one.time.samples(rate)
    }
  }
}

// Finds each mark's sample, and puts them in order of time.
pub fn place(given: [Given], rate: Rate, length: Length) -> List<Mark> {
  require given.size <= max_marks

  claim succeeds == are_allowed(given, rate, length)

  // No mark is lost, added or moved.
  claim if succeeds {
    result.size == given.size and every one in given {
      any mark in result {
        mark.name == one.name and mark.sample == one.time.samples(rate)
      }
    }
  }

  // So the song's own check of its marks can't fail.
  claim if succeeds { fit(result, length) }

  var marks = List<Mark>()
  for Given { name, time } in given {
    sample = time.samples(rate)
    if sample >= length {
      fail BadMark { message: "mark {name} isn't before the song's end" }
    }

    if marks.any(other => other.name == name) {
      fail BadMark { message: "two marks are named {name}" }
    }

    if marks.first_where(other => other.sample == sample) is some(other) {
      fail BadMark { message: "marks {other.name} and {name} fall on the same sample" }
    }

    marks.push(Mark { name, sample })
  }

  marks.sorted_by(mark => mark.sample)
}
