// Packs made-up recordings in memory, for the tests.
import ./base_mix { Quality }
import ./packer
import ./practice { Practice }
import ./singers
import ./wav
import ./wav_files { wav_file }

pub fn packed(
  parts: [List<F32>],
  map_rate: u32 = 4000,
  quality: Quality = 8,
  sample_rate: wav.Rate = singers.rate,
) -> Practice {
  files = parts.map(samples => wav_file(samples, sample_rate))
  var tracks = List<packer.Track>()
  for part, file in files {
    contents = wav.locate(file.size, (at, size) => copy file[at..at + size])
    tracks.push(packer.Track { name: "part {part + 1}", contents })
  }

  settings = packer.Settings { quality, map_rate }
  packer.pack(tracks, settings, (part, at, size) => copy files[part][at..at + size]).song
}
