# choirmix

choirmix helps the singers in a choir to learn their parts. The director records each part
separately, and packs the recordings into one small practice file. From that file, each singer makes
a WAV file in which their own part is as loud as they like, and the others are softer.

The practice file is small because it doesn't hold the recordings. It holds one compressed mono mix
of them, called the base mix, and maps that say what share of it each part has at each time and
pitch. A map is made of cells, which are merged where the shares barely change. The bits that this
saves go where the parts collide.

## From recordings to a singer's WAV file
You need `stet` to build the program. If you have no recordings yet, Python 3 can make up a
16-second chorale for four voices. Run these from the top of the project:

    stet build -o choirmix
    python3 test/chorale.py demo
    cd demo

The director packs one WAV file for each part. Each part is named after its file.

    ../choirmix pack soprano.wav alto.wav tenor.wav bass.wav -o song.choir

That turns 5.6 MB of recordings into a practice file of 100 KB. A singer then chooses volumes, in
percent. This makes the alto twice as loud as she was recorded, and the others half as loud:

    ../choirmix play song.choir --volume alto=200 --others 50 -o alto-forward.wav

Open alto-forward.wav in any audio player to hear it. Parts that sing the same note can't be pulled
apart, so `play` also prints a report, on standard error, of the times when they're poorly
separated. "Astray" is how much of a part's sound follows a volume other than its own.

    0:02.2-0:04.4  alto is poorly separated from bass (25% astray)
    0:02.2-0:02.9  bass is poorly separated from alto (28% astray)
    0:07.4-0:11.1  alto is poorly separated from tenor (33% astray)
    0:08.1-0:11.1  tenor is poorly separated from alto (29% astray)

## Practicing one passage
The director can give the song rehearsal marks, and the singer can then name one. This writes letter
B five times, each with the two seconds that lead up to it, and fades it in and out:

    ../choirmix pack soprano.wav alto.wav tenor.wav bass.wav --mark B=0:08 --mark C=0:12 -o song.choir
    ../choirmix play song.choir -v alto=200 --section B --lead 2 --repeat 5 --fade 0.5 -o letter-b.wav

A time is seconds, or minutes and seconds, with up to three decimals, such as `75`, `1:15` or
`1:15.25`. It's rounded to the nearest sample, with halves going up. A mark's name is 1 to 32 ASCII
letters, digits and hyphens, beginning with a letter, and capitals matter. A song can have 1,000
marks, each before its end, and no two with the same name or sample. `play` and `base` both take:

| Option | Meaning | Default |
|-|-|-|
| `--from TIME\|MARK` | the first sample that's played | the song's start |
| `--to TIME\|MARK` | the first that isn't, or the end if it's past that | the song's end |
| `--section MARK` | from that mark to the next, or to the end; not with `--from` or `--to` | |
| `--lead TIME` | start that much earlier, but not before the song does | 0 |
| `--repeat N` | write the passage 1 to 99 times, each with its lead | 1 |
| `--gap TIME` | the time between repeats, which is silent but for fades | 1 second |
| `--fade TIME` | fade in for that long before the passage and its lead, and out after it | 0 |

A fade keeps a passage from clicking. It's a straight line over the song's own sound just outside the
passage, so it's shorter where the song runs out. The first fade in and the last fade out make the
file longer. Between repeats, the fades take their time from the gap, and are added where they
overlap. There a fade that's too long for the gap is shortened to fit, so that it's never heard over
the passage. So with `--gap 0`, only the file's two ends fade.

If the whole song would clip, it's turned down, and a passage and its fades are turned down by just
as much. The report covers only what's played, without the fades, once, in the song's own times. A
mistaken time, mark or count, an empty passage, or an output too long for a WAV file gives exit
code 2.

## Seeing what's stored
Three more commands show what's in a practice file:

    ../choirmix base song.choir -o mix.wav    # the base mix, without using the maps
    ../choirmix info song.choir               # the parts, the length, the sizes and the marks
    ../choirmix cells song.choir              # each cell's seconds, hertz and shares, in 32nds

## Packing your own recordings
`pack` takes `--quality` for the mix, from 1 to 10 (5 by default), and `--map-rate` for the most
bits a second that the maps may take (1,000 for each part by default).

It warns, on standard error, of each part that's wholly silent or more than 15 dB below the loudest
part. It goes by a part's level, which is the energy of its loudest second, counting seconds from
its start. A warning looks like this:

    alto is 30 dB softer than bass, and will separate poorly

It reads 8 to 32-bit PCM and float WAV files, which must have one sample rate. Each recording's
channels are averaged. A two-channel one is refused if, over its whole length, that average has less
than a tenth of the channels' mean energy, as it does with a miswired cable.

A recording is also refused if its header counts too few samples, as it may after a recorder crashes
or passes 4 GB. That's when the bytes after the counted samples, and after any whole chunks that
follow them, could hold a second or more. Anything less is ignored.

## Which files are replaced
A command only replaces an empty file or its own kind. For `pack` that's a practice file, even a
damaged one. For `play` and `base` it's a WAV file that either of them wrote, which they know by a
small stamp that they add at its end. Anything else may be a recording, so it's left alone, with
exit code 2, unless you give `--force`. That goes for WAV files from earlier versions too, which
have no stamp. A link is judged by the file that it leads to, but `-o /dev/stdout` writes wherever
the shell sends standard output.

## Size, sound and speed
These figures are for the made-up chorale, since the program hasn't been tried on real singers. At
44.1 kHz, the mix takes 46 kbit/s and the maps 4 kbit/s. The mix is 27 dB above its error, and a
part played alone is 6 to 10 dB above. Five minutes of it pack in 0.5 s and play in 0.2 s on four
cores. An hour of it takes about 75 MB of memory to pack, and 65 MB to play at any volumes. More
parts, a higher quality or noisier recordings take more.

## Limits
- **Up to about 8 parts work well.** With synthesized singers, a part played alone is about 8 dB
  above its error among 4 parts, 6.5 dB among 8, 5 dB among 16 and 2.5 dB among 32. Up to 255 are
  accepted, but what's stored for the report grows with the square of their number, and near 255 the
  maps can exceed `--map-rate` with no warning. For a large choir, give one recording a section.
- **A constant offset in a recording is kept, and counts as sound.** So it adds to the part's level,
  and the part's rests aren't silent. If two parts have offsets as large as their singing, they're
  reported as poorly separated when they aren't. Remove an offset before packing.
- **The report skips a very soft part.** Where a part is 30 dB below the choir, or 60 dB below full
  scale, `play` takes it for room noise and says nothing, however badly it separates. That's by
  plain energy in a block, with every pitch counting alike. The choir's is the sum of the parts', and
  full scale is a mean square of 1. It's decided when a song is packed, and earlier versions counted
  the treble for more, so pack an older song again. Only `pack` warns of such a part, and only if
  even its loudest second is soft beside the loudest part's.
- **A clap at the start of each take can silence the warning about a soft part.** It may be in every
  part's loudest second, and then their levels are alike.
- **Channels that cancel for only some of a recording can lose that stretch unnoticed.** They're
  judged over its whole length.
- **Where a header gives its size as all ones, a tag after the samples is packed as noise.** A
  recording that was written to a pipe has such a header, and is read to the file's end.
- **The percentage astray counts the treble for more,** by up to 9 dB. So a unison of very bright
  voices can go unreported.
- **A very small `--map-rate` can be exceeded, even with few parts,** and with no warning. At
  `--map-rate 50`, the chorale's maps take about 100 bits a second.
- **`-o /dev/stdout 1<> keep.wav` writes over keep.wav,** even without `--force`, since you had the
  shell open that file for writing.

## What's proved
Stet's compiler proves the statements below for every input, except where they say that something is
only tested, which means that it has been tried on examples. Unless it says so, a proof doesn't rule
out a crash, or the refusal of a good file. Each is about one step of a command. That the commands
hand each step the right values, and that a practice file reads back as it was packed, are only
tested.

A song is cut into blocks, which last under a second at the usual rates. A block has 16 overlapping
frames, and each frame's sound is split by pitch into frequency bins, which are grouped in bands. A
cell of a map covers some of a block's frames and some of its bands.

**The shares**
- The shares in every cell add up to exactly one whole, whether they were just measured or were
  read from a file. Every frame and band of a block is in exactly one cell.
- A part that's silent throughout a cell gets no share of it, unless all are silent. Silent means
  that all its frequency bins there are zero, as they are if its samples are zero for the cell's
  time. This is proved from a block's decoded samples to what the player reads from the bytes of
  each map that could be chosen for it. Reading the samples from the WAV files, and that a faint
  sound still reaches some bin, are only tested.
- However long the song is, each block is packed in its place, with its own mix and one of its own
  maps. That its mix is the sum of the recordings at that time is only tested.
- Each part's share of a cell is less than one step from its fraction of the energy. A step is a
  32nd or a quarter, except in a cell that's given wholly to one part. There it's only proved that a
  silent part isn't chosen over one that sounds. Choosing the loudest, choosing the step and
  measuring the energy are only tested.
- A map reads back from its bytes as it was written. Reading one ends without a panic, whatever
  the bytes are.
- `pack` drafts several maps for each block. Those that it chooses keep to the map rate, averaged
  over the song, or else are the smallest that it drafted. Spending the rate well is only tested.

**Soft parts**
- Given each part's level, the parts that get a warning are just those that are silent or more than
  15 dB below another, in the order given. Each is compared with the first loudest. Measuring the
  levels, the number of decibels and the printing are only tested.

**Playback**
- With every volume at 100, `play` decodes just what `base` does: each block's stored mix, whatever
  its shares are. Writing the WAV file is only tested.
- At other volumes, a cell's gain is the average of the volumes, weighted by its stored shares. So
  if the parts that share it all have one volume, that's its gain. Applying the gains multiplies
  each frequency bin by its cell's gain. That playback does apply them, and the decoding before and
  after, are only tested.
- A part gets the last volume that's given for its name, or else `--others`, and a name that isn't a
  part's is refused. Parsing the options is only tested.
- However long the song is, a block is reported for a part just if it overlaps the passage or its
  lead, and its own map says that over a fifth of the part goes astray. Each line is a whole run of
  such blocks, and names the part that it strays to most. The lines are in order of time. What the
  map says goes astray is only tested, and for a very soft part it says that nothing does (see
  Limits). The percentage and the printed times are only tested too.

**Marks and passages**
- A time stands for the nearest sample, with halves going up. Reading a time or a name from its text
  is only tested.
- Once they've been read and counted, marks are accepted just if each is before the song's end and
  no two share a name or a sample. They come out in order of time, each at its own sample. Storing
  and listing them are only tested.
- If its times and marks are known, a passage has the start, end, repeats, gap and fades that its
  options ask for, with the fades kept inside the song. It's refused just if it's empty or too long
  for a WAV file. Refusing unknown ones is only tested.
- Every time through, what's cut out for a passage is, sample for sample, that stretch of the
  decoded song. Whatever the fade, the pause between two repeats is just as long as the gap. Turning
  a passage down as the whole song is, rounding it to 16 bits, and writing it and the pauses are
  only tested.
- The lengths worked out for the fades are right: the first and last are whole, and one between
  repeats is shortened only as much as the gap needs. Straight fades of those lengths never reach
  another repeat, and their factors add up to at most 1 where they overlap. That the fades in the
  file have those lengths, are straight and hold the right sound is only tested.

**Files**
- No command writes to `--out` until each file that it has read has been found not to be that one.
  That doesn't cover files that another program swaps meanwhile, or where the shell sends what's
  printed.
- Without `--force`, `pack` only writes over a file that begins with `CHOIRMIX`, and `play` and
  `base` only over one that ends with the stamp that they add. Any of them may write to an empty
  file, a pipe, a device or a standard stream. Again, that's if no other program changes it
  meanwhile. Telling which names are standard streams, and that a command does replace its own kind,
  are only tested.

## What's checked at run time
A practice file's checksum is checked whenever it's read, before any of it is used. So are
its marks' names, order and places.

## What's only tested
Some of these tests use inputs that are drawn at random, and some compare the program with a slow,
plain version of the same rule.

- The transform matches its definition, the mix's stored bins read back as they were written, and
  the merging finds as cheap a map as a plain search.
- No frame of the mix is lost, unless it's only a hush, on drawn frames at every quality.
- No part's rest is merged with singing, on drawn rests and on whole songs.
- At rates from 8 to 192 kHz, playback matches a plain player that works from what `cells` prints.
  It's also close to a true remix of the recordings.
- A passage's file has the same samples as that stretch of the whole song's, at the edges of blocks
  and on drawn songs. A song with no marks is stored in the same bytes as by the first version.
- Fades match a plain version to within one step of 16 bits, on drawn songs, passages and gaps. They
  change neither the report nor the message about clipping, and `--fade 0` changes nothing.
- The report matches a plain one on drawn songs and passages, unisons are reported, and faint parts
  aren't. Both limits hold to a twentieth of a decibel, on hiss and on drawn tones from 60 Hz up.
  The choir that a part is compared with is the sum of the parts.
- In a song of 68,400 blocks, `cells` and the report both show just when a tenor doubles the alto.
- A recording is refused just when its two channels cancel, on drawn ones and in every encoding.
- A recording is refused just when a second or more is left over after its samples and chunks, on
  drawn files.
- A damaged file is refused. A mix that's wrong but has a good checksum is refused or decoded,
  without a crash.
- A recording isn't replaced through a link to it, however the standard streams have it open.
- `--volume` takes each name as `info` shows it, whatever unprintable character the file's name has.
- A kill or a power cut leaves the old output or the new one. Ctrl-C leaves nothing else beside it.
- Playing at other volumes takes hardly more memory than writing the base mix.

## Working on the code
`stet prove --thorough` checks the proofs, and `stet test --thorough --scripts` runs every test.
NOTES.md has the rules that a change has to keep.

- src/main.stet is the command line, and src/output.stet has the rules for replacing files.
- Packing starts in src/packer.stet. Playing starts in src/player.stet, and src/arrangement.stet
  lays out the WAV file. src/separation.stet makes the report.
- A module's own tests are beside it. Those in src/scenes/ run whole commands on a simulated
  machine, and the scripts in test/ run the built program.
