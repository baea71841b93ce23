# Reviews

## 2027-01-09, of 0433cf8
One small bug, in the report. None was found in the sound, the shares or the handling of files.

### Bug: a low part that's only 22 to 29 dB below the choir can be left out of the report
**Input.** Three 6-second WAV files of sine waves, 16-bit mono at 44.1 kHz:

| File | The first second | The other five |
|-|-|-|
| descant.wav | 2,000 Hz, at half of full scale | the same |
| tenor.wav | 330 Hz, at half of full scale | 165 Hz, 25 dB softer |
| bass.wav | 110 Hz, at half of full scale | the same samples as the tenor's |

    choirmix pack descant.wav tenor.wav bass.wav -o song.choir
    choirmix play song.choir -v tenor=100 --others 0 --from 2 --to 5 -o tenor-alone.wav

**The right answer** is `0:02.0-0:05.0  tenor is poorly separated from bass (50% astray)`, and the
same for the bass. The two are in unison, and `cells` shows 16 and 16 for them. README.md and
NOTES.md only excuse a part that's 30 dB below the choir or 60 dB below full scale, and these are
25 dB and 34 dB below. With the descant at 440 Hz and just as loud, both lines are printed.

**What it did.** Both commands printed nothing, and exited with 0. Beside a tone at 1,047 Hz the
report stops at 28 dB, and beside one at 4,200 Hz at 22 dB. With test/chorale.py's voices, two
basses at 110 Hz under a soprano at 880 Hz go unreported from 25 dB.

### For the owner to decide
These are gaps that README.md or NOTES.md names, or that follow from their rules. Each was tried.
- **`--gap 0 --fade 0.5` clicks between repeats just as it does without a fade.** On the chorale,
  with `--from 4.3 --to 6.5 --repeat 2`, the jump is 11,675, and the song's median step is 313. The
  ticket says that sounds that overlap are added, and only shortens a fade where the song runs out.
  The program also shortens it to fit the gap, and prints nothing. It's NOTES.md's open question.
- **A part can be lost for most of a song with no message.** A stereo alto whose channels are
  opposite for the last five sixths is accepted, and is silent there. So is one whose header counts
  only the first of its 16 seconds, as a recorder that crashed may leave it.
- **Quiet recordings get no report at all.** The chorale at 63 dB below full scale separates just as
  it does at 23 dB below, but its four poor passages aren't listed, and `pack` doesn't warn.
- **Constant offsets give a false report.** With 7% of full scale added to the soprano and the bass,
  the bass is called poorly separated for the whole chorale. `pack` doesn't warn.
- **A small `--map-rate` is exceeded with no warning, even with four parts.** At `--map-rate 50` the
  chorale's maps take 98 bits a second. NOTES.md allows it, but README.md's limits only mention it
  for nearly 255 parts.
- **`pack` replaces any file that begins with `CHOIRMIX`,** without `--force`. It took the text
  `CHOIRMIX notes for Tuesday` for a damaged practice file.

### What was tried, and was right
- 250 drawn songs, at 1 Hz to 384 kHz, in every encoding, with 1 to 3 channels, lengths at the edges
  of blocks, and chunks that resemble `data`. The shares added up, and `play` equaled `base`. 755
  passages with leads, repeats, gaps and fades matched a separate model of README.md's rules.
- Malformed times, and 20 odd part names. One quibble: `info` shows a tab in a name as U+FFFD, and
  `--volume` needs the tab.
- Practice files cut short, doubled or added to, and 1,500 altered ones with good checksums.
- Outputs through links, pipes and descriptors, the program piped into itself, a full disk, six runs
  at once, Ctrl-C once and twice, `nohup`, and a recording cut short or replaced during `pack`.
  Ctrl-\ leaves the temporary file, as `kill -9` does.
- 255 parts (2 s, 505 MB), and the longest song, of 13.5 hours, nearly all silent (13 s to pack and
  9 s to write). One sample more is refused.

## 2027-01-09, of 80cdc6b
A second look, where the review above didn't. Two small bugs. The code is as it was then, so that
review's findings still stand.

### Bug: room noise is reported as a poorly separated part
**Input.** Two 6-second WAV files, 16-bit mono at 44.1 kHz. Each opens with 4 seconds of its own
white noise at 65 dB below full scale (Gaussian, with a deviation of 18 steps of 16 bits). Then
alto.wav has 440 Hz and bass.wav has 110 Hz, both at a quarter of full scale.

    choirmix pack alto.wav bass.wav -o song.choir
    choirmix play song.choir -v alto=200 -o out.wav

**The right answer** is no report. README.md says that where a part is 30 dB below the choir, or
60 dB below full scale, `play` "takes it for room noise and says nothing". NOTES.md agrees.

**What it did.** It printed these, about seconds in which nobody sings:

    0:00.0-0:03.7  alto is poorly separated from bass (49% astray)
    0:00.0-0:03.7  bass is poorly separated from alto (49% astray)

It does so down to 68 dB below full scale, and with pink noise at 64 dB. With such noise before
test/chorale.py's voices, all four parts are listed. The other limit fails too. If the bass sings
220 Hz for those 4 seconds, and both have noise 35 or 38 dB below that, the resting alto is called
50% astray. The bug above misses those limits in the other direction, so try a cure on both.

### Bug: a recording is replaced without `--force`, through a link, if a standard stream has it open
It takes an odd redirection, so a user is unlikely to meet it.

**Input.** Any practice file, and any recording as keep.wav.

    ln -s keep.wav link.wav
    choirmix base song.choir -o link.wav 1< keep.wav

**The right answer** is to leave keep.wav alone and fail, by NOTES.md's rule 7. Standard output is
only open for reading here. With `-o keep.wav` it exits with 2, and with `-o /dev/stdout` with 1.

**What it did.** It replaced the recording with the base mix, printed nothing, and exited with 0.
`2< keep.wav` does the same, and so does `pack` through a link named link.choir.

### For the owner to decide
Each was tried.
- **A clap at the start of each take silences the warning about a soft part.** The chorale's alto,
  28 dB down, gets her warning. With a like clap before every part, as is usual for lining up takes,
  she gets none. Played alone she's 1.6 dB above her error, and the report lists only the clap.
- **Bright voices in unison can go unreported.** Two parts share 220 Hz at 0.3 of full scale, and
  have 3,960 Hz and 4,400 Hz at 0.15. The unison is four fifths of each one's energy and is split 16
  to 16, so 40% goes astray, but `-v alto=0` prints nothing. Without the high tones it says 50%.
  NOTES.md says that treble counts for more in the shares, but not that it does in the report.
- **A tag after a streamed recording is packed as loud noise.** Where the header gives the size as
  all ones, a 100 KB `id3 ` chunk after the samples added 1.1 seconds of noise, with no warning, and
  the whole song was turned down by 4.8 dB.
- **A recording of over 4 GB whose size has wrapped around loses its end.** One of 106:40 packed as
  5:13, with no message. It's another way to meet the header that counts too few samples, above.

### What was tried, and was right
- 80 drawn songs of 2 to 8 parts, at 8 to 192 kHz, against builds of 8756d30, 1817a4d and ce2a8f7.
  The practice files, samples, reports, `info` and `cells` were the same. Files packed by 4486d47
  still play the same samples. Each part, played alone, was exactly silent in its rests.
- Qualities 1, 2, 5 and 10, and map rates from 0 to the largest. More never separated worse. With
  room noise in a rest, the little that leaked into it was at least 43 dB below full scale.
- The same bytes on one, two and four cores.
- Odd numbers and spellings of options, the largest volume, and times of 20 digits.
- Outputs with a 255-byte name, a name that isn't UTF-8 or a trailing slash, closed standard
  streams, and a limit on file size.
- An hour of four parts (75 MB to pack and 59 MB to play, as README.md says), 255 parts of four
  minutes (21 s, 650 MB), a 161 MB practice file, and a streamed recording of 4.5 GB.
