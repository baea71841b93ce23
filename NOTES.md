# Notes

## Open questions
- **Should `-o /dev/stdout 1<> keep.wav` be refused?** That redirection has the shell open the
  recording to be written from its start, so what's printed overwrites it. Rule 7 holds for any name,
  but `-o /dev/stdout` into a file has to go on working, and the program can't tell this from `>>`.
  So a standard stream is written to wherever the shell sent it.

## Rules that must always hold
1. The shares in every cell add up to exactly one whole.
2. If I leave every volume alone, I hear the base mix, sample for sample.
3. A part that's silent throughout a cell gets no share of it, unless all the parts are silent.
4. The maps stay as small as I asked, unless even the smallest that were drafted are larger.
5. A damaged practice file is refused, and never played as noise.
6. A command never overwrites a file that it reads, and one that fails or is stopped with Ctrl-C
   leaves no half-written file.
7. Without `--force`, no command replaces a file unless it's empty or of the command's own kind,
   whatever name leads to it.
8. Without `--mark` or a passage's options, every command writes the same bytes as it would if there
   were no marks or passages. Older practice files play and report as before.
9. Every time through, a passage is, sample for sample, that stretch of the whole song at the same
   volumes.
10. Whatever the fade, the repeats start as far apart as they do without it, and no fade is heard over
    a neighboring repeat.
11. Without `--fade`, or with `--fade 0`, every command writes the same bytes as it would if there
    were no fades.
12. Whether the report skips a part as too faint depends on the levels alone, and never on pitch.

## Other rules
- A part is named after its file, without the folder or the extension. Names must differ, and
  `--volume` must match one exactly. If a part is named twice there, the last volume wins.
- In a name, a tab, a line break, a direction mark or a byte that isn't UTF-8 becomes an escape such
  as `\x09` or `\x{e4}`. `--volume` needs the escape, which `info` shows. An older practice file
  keeps its tab, which `info` shows as U+FFFD and `--volume` needs as a tab.
- There are 1 to 255 parts. They all start together, and shorter ones are padded with silence.
- A recording must be a file and not a pipe. One that's empty or cut short is refused, and so is
  one with a sample that isn't a number or is over 65,536 times full scale.
- After the samples, a chunk of odd size is always taken to have a pad byte, as the samples are. A
  header that counts no samples, above a second or more of them, is also said to count too few.
- Silent means having no energy at all. Room noise isn't silence, though it's normally too quiet to
  get a share.
- A sample that isn't zero but is over 600 dB below full scale is raised to that, so that it
  isn't taken for silence. In a recording that's accepted, channels that cancel exactly are silence.
- A song must fit in a 16-bit WAV file, which is 13 hours at 44.1 kHz.
- `pack` refuses an output whose name ends in .wav, in case it's a recording. `--force` doesn't lift
  that, or let an output be an input.
- `play` and `base` mark their files with a 20-byte chunk after the samples. A file is theirs if all
  but its samples is just as they write it. So one that's been cut short, added to or tagged needs
  `--force`, and so does any file that can't be read.
- The file in the way is looked at just before it would be replaced, so any other refusal comes
  first. If standard error has that file open, the refusal is printed on standard output, and if
  both have, it isn't printed.
- `--out` is a standard stream if it's /dev/stdout, /dev/fd/1 or /proc/self/fd/1, the like for
  standard error, or a link whose target is one of those names. Any other link, even a link to such a
  link, is judged by the file that it ends at.
- At any quality, each frame of the mix is at least 6 dB above its error, so a clap or a loud hiss
  takes the bits that it needs. Only a frame that's 60 dB below full scale may be dropped.
- Shares are shares of energy, with the treble counted up to 9 dB more. They're stored in 32nds, in
  quarters, or as one part having it all. Where all the parts are silent, the first has it all.
- A rest is never merged with singing, so turning up a resting part changes nothing until about a
  tenth of a second before it comes in.
- Cells don't cross blocks, which last 0.74 s at 44.1 kHz. `cells` shows all the time that a cell
  touches, so neighbors overlap, and the first and last reach beyond the song.
- A passage is poor for a part if more than a fifth of its sound follows parts at other volumes, so
  equal volumes report nothing. It's judged a block at a time.
- For the report's limits, a part's level is its mean square over a whole block, even where that
  reaches beyond the song. Where two blocks overlap, a sample is shared between them by the window.
- `pack` warns of soft and silent parts only once it has written the practice file. The 15 dB are
  judged before rounding, so a part can be called 15 dB softer.
- `play` and `base` write 16-bit mono. If the whole song would clip, all of it is turned down just
  enough, and a message says so. A passage is turned down by as much, with the same message.
- A time has digits on both sides of its point, so `.5` and `5.` are refused. It has no hours, and
  no limit on its minutes or bare seconds. `--lead` is rounded to samples before it's subtracted.
- A practice file that has marks is called damaged by versions from before there were marks.
- A passage's report judges just the blocks that share a sample with what's played, including the
  lead but not the fades. Each is judged whole, and counts in full however little of it is played.
- Between repeats, a fade is at most one sample longer than the gap, since its outermost sample is
  silent. The first fade in and the last fade out are never shortened for the gap.
- Damage anywhere in a song is refused, even if it's outside the passage.
- The exit code is 0 even with poor passages, 1 for a file that can't be used, and 2 for a mistake
  in the command line. If the reader of standard output goes away, it ends quietly with 141.
- `kill -9` or a power cut can leave a hidden temporary file beside the output.
