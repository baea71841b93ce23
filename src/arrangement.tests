import ./drawn_songs { drawn_song }
import ./player { base, heard, written }

test "a fade is one straight line, at the edges of a pause's pieces" {
  song = drawn_song(1, 1000, 1, 130)
  all = heard(base(song))
  fade = each(pause_piece - 1, pause_piece, pause_piece + 1, pause_piece + 500)
  span = Span { start: 66_100, end: 66_110 }
  selected = Selection { span, repeat: 1, gap: 0, fade_in: fade, fade_out: fade }
  played = written(base(song), selected, 1.0)
  expect played.size == fade + 10 + fade and played[fade..fade + 10] == all[span.start..span.end]
  for k in 1..=fade {
    // Both files were rounded to 16 bits.
    factor = F32(fade - k) / F32(fade)
    expect played[fade - k].is_near(all[span.start - k] * factor, 1.01 / 32768.0)
    expect played[fade + 9 + k].is_near(all[span.end - 1 + k] * factor, 1.01 / 32768.0)
  }
}
