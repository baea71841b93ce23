# Notes

## Rules that must always hold
1. The shares in every cell add up to exactly one whole.
2. If I leave every volume alone, I hear the base mix, sample for sample.
3. A part that's silent throughout a cell gets no share of it, unless all the parts are silent.
4. The maps stay as small as I asked, unless even the smallest that were drafted are larger.
5. A damaged practice file is refused, and never played as noise, even if the damage is outside the
   passage.
6. Older practice files play and report as before.
7. No command loses a file of mine. It never overwrites a file that it reads. Without `--force`, it
   replaces only an empty file or its own kind, whatever name leads to it. If it fails or is stopped
   with Ctrl-C, it leaves no half-written file. In detail:
   - `pack` refuses an output whose name ends in .wav, even with `--force`.
   - `play` and `base` stamp their files with a 20-byte chunk after the samples. A file is theirs if
     all but its samples is just as they write it. So one that's been cut short, added to or tagged
     needs `--force`, and so does any file that can't be read.
   - The file in the way is looked at just before it would be replaced, so any other refusal comes
     first. If standard error has that file open, the refusal is printed on standard output, and if
     both have, it isn't printed.
   - A standard stream is written to, and not replaced. `--out` is one if it's /dev/stdout,
     /dev/fd/1 or /proc/self/fd/1, the like for standard error, or a link whose target is one of
     those names. Any other link, even a link to such a link, is judged by the file that it ends at.
   - `kill -9` or a power cut can leave a hidden temporary file beside the output.
8. Every time through, a passage is, sample for sample, that stretch of the whole song at the same
   volumes. No fade is heard over a repeat, or changes how far apart the repeats start.
9. Whether the report skips a part as too faint depends on how loud the parts are, and never on
   pitch.

## Other rules
**Parts and recordings**
- A part is named after its file, without the folder or the extension. Names must differ, and
  `--volume` must match one exactly. A tab, a line break, a direction mark or a byte that isn't
  UTF-8 becomes an escape such as `\x09` or `\x{e4}`, which `info` shows and `--volume` needs. An
  older practice file keeps its tab, which `info` shows as U+FFFD and `--volume` needs as a tab.
  If the path begins with `{"` and has no folder, that brace becomes `\x7b` too.
- The parts all start together, and shorter ones are padded with silence. The song must fit in a
  16-bit WAV file, which is 13 hours at 44.1 kHz.
- A recording must be a file and not a pipe. One that's empty or cut short is refused, and so is
  one with a sample that isn't a number or is over 65,536 times full scale.
- After the samples, a chunk of odd size is always taken to have a pad byte, as the samples are. A
  header that counts no samples, above a second or more of them, is also said to count too few.
- Silent means having no energy at all. Room noise isn't silence, though it's normally too quiet to
  get a share. A sample that isn't zero but is over 600 dB below full scale is raised to that, so
  that it isn't taken for silence. In a recording that's accepted, channels that cancel exactly are
  silence.
- `pack` warns of soft and silent parts only once it has written the practice file. The 15 dB are
  judged before rounding, so a part can be called 15 dB softer.

**The practice file**
- At any quality, each frame of the mix is at least 6 dB above its error, so a clap or a loud hiss
  takes the bits that it needs. Only a frame that's 60 dB below full scale may be dropped.
- Shares are shares of energy, with the treble counted up to 9 dB more. Where all the parts are
  silent, the first has it all.
- A rest is never merged with singing, so turning up a resting part changes nothing until about a
  tenth of a second before it comes in.
- Cells don't cross blocks, which last 0.74 s at 44.1 kHz. `cells` shows all the time that a cell
  touches, so neighbors overlap, and the first and last reach beyond the song.
- A practice file that has marks is called damaged by versions from before there were marks.

**Playback**
- `play` and `base` write 16-bit mono. If the whole song would clip, all of it is turned down just
  enough, and a message says so, even when only a passage is played.
- A time has digits on both sides of its point, so `.5` and `5.` are refused. It has no hours, and
  no limit on its minutes or bare seconds. `--lead` is rounded to samples before it's subtracted.
- Between repeats, a fade is at most one sample longer than the gap, since its outermost sample is
  silent.
- In the report, only sound that follows a part at another volume is astray, so equal volumes report
  nothing. A block is judged whole, and counts in full however little of it is played. How loud a
  part is there is its mean square over the whole block, even where that reaches beyond the song.
  Where two blocks overlap, a sample is shared between them by the window.

**Exit codes**
- The exit code is 0 even if the report lists something, 1 for a file that can't be used, and 2 for
  a mistake in the command line. If the reader of standard output goes away, it ends quietly with
  141.
