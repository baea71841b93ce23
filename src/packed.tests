// Packs made-up recordings in memory, for the tests.
import ./packer
import ./practice { Practice }
import ./singers { wav_file }
import ./wav

pub fn packed(parts: [List<F32>], map_rate: u32 = 4000) -> Practice {
  files = parts.map(samples => wav_file(samples))
  var tracks = List<packer.Track>()
  for part, file in files {
    contents = wav.locate(file.size, (at, size) => copy file[at..at + size])
    tracks.push(packer.Track { name: "part {part + 1}", contents })
  }

  settings = packer.Settings { quality: 8, map_rate }
  packer.pack(tracks, settings, (part, at, size) => copy files[part][at..at + size])
}
