test from_path {
  "a/b.c/alto 1.wav" => "alto 1"
  "bass"             => "bass"
  "x.y.wav"          => "x.y"
  ".wav"             => ".wav"
  `ténor\2.wav`      => `ténor\2`
  "a\tb\n.wav"       => `a\x09b\x0a`
  "a\u{202e}b.wav"   => `a\xe2\x80\xaeb`
  `{"a.wav`          => `\x7b"a`
  `takes/{"a.wav`    => `{"a`
}

test "a byte that isn't UTF-8 is escaped with braces" {
  expect from_path(system.decode_file_name(['b', 0xe4, 's', 's'])) == `b\x{e4}ss`
}
