// The practice file: the word CHOIRMIX, a Practice in Stet's binary format, and a CRC-32 of both.
import bytes { Bytes }
import crc
import ./marks { Mark, fit }
import ./mdct { Hop, block_frames }
import ./share_map { ShareMap }
import ./shares { max_parts }
import ./wav { Length, Rate }

pub const magic = "CHOIRMIX"

// 16 frames of the song, as base_mix and share_map store them.
pub data Block { mix: List<u8>, map: List<u8> }

pub data Practice {
  names: List<Text>,
  rate: Rate,
  length: Length,
  blocks: List<Block>,
  marks: List<Mark> = [],
} where 1 <= names.size <= max_parts, blocks.size == block_count(rate, length), fit(marks, length)

Practice is Bytes { is_saved = true }

// A song with no marks is written without that field, as it was before there were any.
data Unmarked { names: [Text], rate: Rate, length: Length, blocks: [Block] }

Unmarked is Bytes

pub table Unreadable | message: Str {
  not_practice       | "it isn't a practice file"
  damaged            | "the practice file is damaged"
}

// Each sample needs the two frames that overlap it, so there's one more frame than there are hops.
pub fn block_count(rate: Rate, length: Length) -> Int {
  (length.ceil_div(mdct.hop_for(rate)) + 1).ceil_div(block_frames)
}

// The first sample that a frame covers. Frame 0 starts a hop before the song does.
pub fn frame_start(frame: Int, hop: Hop) -> Int { (frame - 1) * hop }

// Where a block's time starts. A block has 16 frames, a hop apart, and the first block starts a hop
// before the song. Claims spell out such numbers, so that a slip in the code's can't change them
// too.
pub spec fn block_start(block: Int, hop: Int) -> Int { (16 * block - 1) * hop }

// Where it ends, 16 hops later, which is where the next block's starts.
pub spec fn block_end(block: Int, hop: Int) -> Int { (16 * block + 15) * hop }

// The block whose time holds a sample.
pub fn block_at(sample: Int, hop: Hop) -> Int {
  require sample >= -hop

  claim block_start(result, hop) <= sample < block_end(result, hop)

  (sample + hop) / (block_frames * hop)
}

pub fn Practice.hop(self) -> Hop { mdct.hop_for(@rate) }

pub fn Practice.map(self, block: Int) -> ShareMap {
  ShareMap.decode(@blocks[block].map, @names.size) else fail Unreadable.damaged
}

pub fn Practice.encode(self) -> List<u8> {
  var output = copy magic.bytes
  if @marks.is_empty() {
    unmarked = Unmarked { names: @names, rate: @rate, length: @length, blocks: @blocks }
    bytes.encode_to(unmarked, edit output)
  } else {
    bytes.encode_to(self, edit output)
  }

  output.put_le32(crc.crc32(0, output))
  output
}

pub fn Practice.decode(file: [u8]) -> Practice {
  // Nothing is played unless its checksum matches.
  claim if succeeds {
    file.size >= 4 and crc.crc32(0, file[..file.size - 4]) == file.load_le32(file.size - 4)
  }

  if not file.starts_with(magic) { fail Unreadable.not_practice }
  end = file.size - 4
  if end < magic.size or crc.crc32(0, file[..end]) != file.load_le32(end) {
    fail Unreadable.damaged
  }

  bytes.try_decode<Practice>(file[magic.size..end]) else fail Unreadable.damaged
}
