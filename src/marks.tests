fn placed(texts: [Str]) -> List<(Text, Int)> {
  place(texts.map(text => read(text)), 100, 1200).map(mark => ("{mark.name}", mark.sample))
}

test "marks are put in order of time, from the first sample to the last" {
  expect placed(["b=11.994", "B=0:04.005", "verse-1=0", "C=4.004"])
    == [("verse-1", 0), ("C", 400), ("B", 401), ("b", 1199)]
}

test "a name is 1 to 32 letters, digits and hyphens, with a letter first" {
  for name in ["a", "Z", "A-", "z09--A", "x".repeat(32)] { expect read("{name}=1").name == name }
  for name in ["", "1", "2nd", "-a", "a b", "a_b", "a.b", "a:b", "é", "aé", "x".repeat(33)] {
    message = "--mark {name}=1 needs a name of 1 to 32 letters, digits and hyphens, a letter first"
    expect read("{name}=1") fails BadMark { message }
  }
}

test "a mark needs a time" {
  text = each("B", "B=", "B=1:5", "B=-1", "B=C", "B=1=2")
  expect read(text) fails BadMark {
    message: "--mark {text} needs a time, such as B=75 or B=1:15.25",
  }
}

test "marks that clash, or aren't before the end, are named" {
  expect placed(["A=1", "B=2", "A={each(1, 3)}"]) fails BadMark { message: "two marks are named A" }
  expect placed(["A=0.995", "B=2", "C=1.004"]) fails BadMark {
    message: "marks A and C fall on the same sample",
  }

  expect placed(["A=1", "Fine={each("11.995", "0:12", "99999999999999999999")}"]) fails BadMark {
    message: "mark Fine isn't before the song's end",
  }
}
