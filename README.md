# choirmix

Stores a choir's separately recorded parts as one small practice file, from which each singer can
bring their own part forward. The file holds a compressed mono mix, and a map of what share each
part has at each time and pitch. Cells of the map are merged where the shares barely change, and
the bits that this saves go where the parts collide.

Build it with `stet build -o choirmix`. The director packs one WAV file for each part:

    ./choirmix pack soprano.wav alto.wav tenor.wav bass.wav -o song.choir

A singer chooses volumes, in percent, and gets a WAV file to listen to:

    ./choirmix play song.choir --volume alto=200 --others 50 -o alto-forward.wav

Parts that sing the same note can't be pulled apart, so `play` lists such passages on standard
error. "Astray" is how much of a part's sound follows a volume other than its own.

    0:07.4-0:11.1  alto is poorly separated from tenor (33% astray)

The other commands show what's stored:

    ./choirmix base song.choir -o mix.wav    # the base mix, without using the maps
    ./choirmix info song.choir               # the parts, the length and the sizes
    ./choirmix cells song.choir              # each cell's seconds, hertz and shares, in 32nds

`pack` takes `--quality` for the mix, from 1 to 10 (5 by default), and `--map-rate` for the most
bits a second that the maps may take (1,000 for each part by default). It reads 8 to 32-bit PCM and
float WAV files, which must have one sample rate.

On a synthesized four-part chorale at 44.1 kHz, the mix takes 46 kbit/s and the maps 4 kbit/s. The
mix is 27 dB above its error, and a part played alone is 6 to 10 dB above. Five minutes pack in
0.5 s and play in 0.2 s on four cores, and an hour needs under 80 MB of memory. It hasn't been tried
on real singers.

## What's proved
- The shares in every cell add up to exactly one whole, whether they were just measured or were
  read from a file.
- A part with no energy anywhere in a cell gets no share of it, unless no part has any. Measuring
  the energies from the samples, and storing the shares, are only tested.
- Dividing a cell gives each part its fraction of the energy, to within the cell's precision.
- With every volume at 100, playback gives the decoder exactly what the base mix gives it: the same
  song, with no cell changed. That the two WAV files are then the same is tested.
- If the parts that hold a cell all have one volume, the cell's gain is that volume.
- The maps that are chosen fit their budget of bytes, or else are no larger than the coarsest ones.
  Working out that budget from `--map-rate`, and spending it well, are only tested.

## What's checked at run time
A practice file's checksum is checked whenever it's read, before any of it is used.

## What's only tested
- The transform matches its definition, and the merging finds as cheap a map as a plain search.
- Every time and pitch is in exactly one cell, and maps and levels read back as they were written.
- Playback is close to a true remix of the recordings, and unisons are reported.
- Damaged files are refused or decoded without a crash.
- Inputs aren't overwritten, and a kill or a power cut leaves the old output or the new one.
