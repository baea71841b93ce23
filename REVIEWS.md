# Reviews

## 2027-01-09, of 0433cf8
One small bug, in the report. None was found in the sound, the shares or the handling of files.

### Bug: a low part that's only 22 to 29 dB below the choir can be left out of the report
**Input.** Three 6-second WAV files of sine waves, 16-bit mono at 44.1 kHz:

| File | The first second | The other five |
|-|-|-|
| descant.wav | 2,000 Hz, at half of full scale | the same |
| tenor.wav | 330 Hz, at half of full scale | 165 Hz, 25 dB softer |
| bass.wav | 110 Hz, at half of full scale | the same samples as the tenor's |

    choirmix pack descant.wav tenor.wav bass.wav -o song.choir
    choirmix play song.choir -v tenor=100 --others 0 --from 2 --to 5 -o tenor-alone.wav

**The right answer** is `0:02.0-0:05.0  tenor is poorly separated from bass (50% astray)`, and the
same for the bass. The two are in unison, and `cells` shows 16 and 16 for them. README.md and
NOTES.md only excuse a part that's 30 dB below the choir or 60 dB below full scale, and these are
25 dB and 34 dB below. With the descant at 440 Hz and just as loud, both lines are printed.

**What it did.** Both commands printed nothing, and exited with 0. Beside a tone at 1,047 Hz the
report stops at 28 dB, and beside one at 4,200 Hz at 22 dB. With test/chorale.py's voices, two
basses at 110 Hz under a soprano at 880 Hz go unreported from 25 dB.

### For the owner to decide
These are gaps that README.md or NOTES.md names, or that follow from their rules. Each was tried.
- **`--gap 0 --fade 0.5` clicks between repeats just as it does without a fade.** On the chorale,
  with `--from 4.3 --to 6.5 --repeat 2`, the jump is 11,675, and the song's median step is 313. The
  ticket says that sounds that overlap are added, and only shortens a fade where the song runs out.
  The program also shortens it to fit the gap, and prints nothing. It's NOTES.md's open question.
- **A part can be lost for most of a song with no message.** A stereo alto whose channels are
  opposite for the last five sixths is accepted, and is silent there. So is one whose header counts
  only the first of its 16 seconds, as a recorder that crashed may leave it.
- **Quiet recordings get no report at all.** The chorale at 63 dB below full scale separates just as
  it does at 23 dB below, but its four poor passages aren't listed, and `pack` doesn't warn.
- **Constant offsets give a false report.** With 7% of full scale added to the soprano and the bass,
  the bass is called poorly separated for the whole chorale. `pack` doesn't warn.
- **A small `--map-rate` is exceeded with no warning, even with four parts.** At `--map-rate 50` the
  chorale's maps take 98 bits a second. NOTES.md allows it, but README.md's limits only mention it
  for nearly 255 parts.
- **`pack` replaces any file that begins with `CHOIRMIX`,** without `--force`. It took the text
  `CHOIRMIX notes for Tuesday` for a damaged practice file.

### What was tried, and was right
- 250 drawn songs, at 1 Hz to 384 kHz, in every encoding, with 1 to 3 channels, lengths at the edges
  of blocks, and chunks that resemble `data`. The shares added up, and `play` equaled `base`. 755
  passages with leads, repeats, gaps and fades matched a separate model of README.md's rules.
- Malformed times, and 20 odd part names. One quibble: `info` shows a tab in a name as U+FFFD, and
  `--volume` needs the tab.
- Practice files cut short, doubled or added to, and 1,500 altered ones with good checksums.
- Outputs through links, pipes and descriptors, the program piped into itself, a full disk, six runs
  at once, Ctrl-C once and twice, `nohup`, and a recording cut short or replaced during `pack`.
  Ctrl-\ leaves the temporary file, as `kill -9` does.
- 255 parts (2 s, 505 MB), and the longest song, of 13.5 hours, nearly all silent (13 s to pack and
  9 s to write). One sample more is refused.
