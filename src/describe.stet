// What the commands say about a practice file.
import printf
import ./grid
import ./mdct { block_frames }
import ./meter { Warning }
import ./practice { Practice }
import ./selection { Span }
import ./separation { PoorRun }

pub fn summary(song: Practice) -> Text {
  var cells = 0
  for index in 0..song.blocks.size { cells += song.map(index).cells.size }

  mix = size_and_rate(song, song.blocks.sum(block => block.mix.size))
  maps = size_and_rate(song, song.blocks.sum(block => block.map.size))
  marks = song.marks.map(mark => "\nmark    {mark.name} at {clock_time(song, mark.sample)}")
  """
    parts   {song.names.map(name => shown(name)).join(", ")}
    length  {clock_time(song, song.length)} at {song.rate} Hz
    mix     {mix}
    maps    {maps}, {cells.with_noun("cell", "cells")}{marks.join("")}
    """
}

// Lists every cell, in columns with tabs between them. A cell's times include the half frame at
// each end by which it overlaps its neighbors.
pub fn cells<E>(song: Practice, add: fn([u8]) fails E) {
  hop = song.hop()
  add("from_s\tto_s\tlow_hz\thigh_hz\t{song.names.map(name => shown(name)).join("\t")}\n")
  for index in 0..song.blocks.size {
    first = index * block_frames
    for cell in song.map(index).cells {
      from = seconds(song, practice.frame_start(first + cell.area.frame, hop))
      to = seconds(song, (first + cell.area.end_frame) * hop)
      low = grid.band_edge(cell.area.band, hop) * song.rate / (2 * hop)
      high = grid.band_edge(cell.area.end_band, hop) * song.rate / (2 * hop)
      add("{from}\t{to}\t{low}\t{high}\t{cell.shares.of_part.map(share => "{share}").join("\t")}\n")
    }
  }
}

// The times are the song's own, cut to the span that's played.
pub fn poor_run(song: Practice, poor: PoorRun, played: Span) -> Text {
  from = max(practice.frame_start(poor.block * block_frames, song.hop()), played.start)
  to = min(practice.frame_start(poor.end_block * block_frames, song.hop()), played.end)
  times = "{clock_time(song, from)}-{clock_time(song, to)}"
  (part, rival) = (shown(song.names[poor.part]), shown(song.names[poor.rival]))
  "{times}  {part} is poorly separated from {rival} ({poor.percent}% astray)"
}

pub fn warning(song: Practice, soft: Warning) -> Text {
  (part, loudest) = (shown(song.names[soft.part]), shown(song.names[soft.loudest]))
  decibels = soft.decibels else return "{part} is silent"
  "{part} is {decibels.to_fixed(0)} dB softer than {loudest}, and will separate poorly"
}

// A name comes from someone else's file, so it mustn't be able to control the terminal.
fn shown(name: Str) -> Text { printf.replace_control_chars(name) }

fn seconds(song: Practice, sample: Int) -> Text { (F64(sample) / F64(song.rate)).to_fixed(3) }

fn clock_time(song: Practice, sample: Int) -> Text {
  tenths = (10 * sample + song.rate / 2) / song.rate
  "{tenths / 600}:{(tenths / 10 % 60).zero_pad(2)}.{tenths % 10}"
}

fn size_and_rate(song: Practice, size: Int) -> Text {
  bits_per_second = 8.0 * F64(size) * F64(song.rate) / F64(song.length)
  "{size.with_noun("byte", "bytes")}, {(bits_per_second / 1000.0).to_fixed(1)} kbit/s"
}
