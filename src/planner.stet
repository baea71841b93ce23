// Decides which of a block's tiles to merge into cells.
//
// A layout costs the error that it leaves in the separated parts, plus a price for each of its
// bits. Working up from the tiles, two halves are merged whenever one cell costs no more than the
// best layouts of the two. So cells merge where the shares barely change, and stay small and exact
// where parts collide. This finds the cheapest layout at 16 prices at once, one in each vector
// lane, and leaves the choice among them until the whole song has been seen.
import ./grid { Area, Axis, Tiles, band_count }
import ./layout { Layout, Step, step_code }
import ./mdct { block_frames }
import ./shares { Energy, Precision }

pub const price_count = 16

// A bit's price, from the highest to the lowest. An error of 1 is as loud as the part that it's in.
// The lowest isn't 0, so cells that barely differ are merged however many bits are spare.
const prices: [F32; price_count] = list_prices()

fn list_prices() -> [F32; price_count] {
  var halving = [F32(0); price_count]
  for lane in 0..price_count { halving[lane] = F32(-3 - lane).exp2() }
  halving
}

// Every area that halving can reach has a number for its frames and one for its bands. The whole
// range is 1, and the halves of n are 2n and 2n + 1.
const time_nodes = 2 * block_frames
const pitch_nodes = 2 * band_count

fn node_at(time: Int, pitch: Int) -> Int { pitch * time_nodes + time }

fn node_of(area: Area) -> Int {
  time = (block_frames + area.frame) >> (area.end_frame - area.frame).trailing_zeros()
  pitch = (band_count + area.band) >> (area.end_band - area.band).trailing_zeros()
  node_at(time, pitch)
}

inline fn area_at(time: Int, pitch: Int) -> Area {
  frames = time_nodes >> time.bit_width()
  bands = pitch_nodes >> pitch.bit_width()
  (frame, band) = (time * frames - block_frames, pitch * bands - band_count)
  Area { frame, end_frame: frame + frames, band, end_band: band + bands }
}

fn halves_at(time: Int, pitch: Int, axis: Axis) -> (Int, Int) {
  match axis {
    :time => (node_at(2 * time, pitch), node_at(2 * time + 1, pitch))
    :pitch => (node_at(time, 2 * pitch), node_at(time, 2 * pitch + 1))
  }
}

// The precisions in their order, and then the axes in theirs.
const steps: [Step; 5] = [:keep(:solo), :keep(:coarse), :keep(:fine), :split(:time), :split(:pitch)]

// An area's lowest cost at each price, and the position in `steps` of the step that gives it.
data Best {
  cost: [F32; price_count] = [F32.infinity(); price_count],
  step: [u8; price_count] = [u8(0); price_count],
}

inline fn Best.consider(edit self, step: Int, base: [F32; price_count], bits: Int) {
  for lane in 0..price_count {
    cost = base[lane] + prices[lane] * F32(bits)
    @step[lane] = if cost < @cost[lane] { u8(step) } else { @step[lane] }
    @cost[lane] = if cost < @cost[lane] { cost } else { @cost[lane] }
  }
}

// Returns the cheapest layout at each price, from the coarsest to the finest.
pub fn propose(tiles: Tiles) -> List<Layout> {
  best = search(tiles)
  List.filled_by(price_count, lane => Layout.grow(area => steps[best[node_of(area)].step[lane]]))
}

simd fn search(tiles: Tiles) -> List<Best> {
  parts = tiles.parts()
  sums = sum_areas(tiles)
  weights = part_weights(tiles)
  rests = find_rests(sums, parts)
  var found = List.filled(time_nodes * pitch_nodes, Best {}), counts = List.filled(parts, u8(0))
  for pitch in reverse 1..pitch_nodes {
    for time in reverse 1..time_nodes {
      (node, area) = (node_at(time, pitch), area_at(time, pitch))
      energies = sums[node * parts..(node + 1) * parts]
      var best = Best {}
      for precision in Precision.all {
        shares.apportion(energies, precision.slices, edit counts)
        error = cell_error(energies, counts, precision, weights, rests[time])
        bits = step_code(area, :keep(precision)).1 + shares.stored_bits(counts, precision.slices)
        best.consider(Int(precision), [error; price_count], bits)

        // Most areas are quiet, or belong to one part. Finer shares can't earn their bits there.
        if error < prices[price_count - 1] { break }
      }

      for axis in Axis.all {
        if not area.can_split(axis) { continue }
        (first, second) = halves_at(time, pitch, axis)
        var both = copy found[first].cost
        for lane in 0..price_count { both[lane] += found[second].cost[lane] }
        best.consider(Precision.all.size + Int(axis), both, step_code(area, :split(axis)).1)
      }

      found[node] = best
    }
  }

  found
}

// Returns each part's energy in each node, with a node's parts side by side.
fn sum_areas(tiles: Tiles) -> List<Energy> {
  parts = tiles.parts()
  var sums = List.filled(time_nodes * pitch_nodes * parts, Energy(0))
  for pitch in reverse 1..pitch_nodes {
    for time in reverse 1..time_nodes {
      is_tile = time >= block_frames and pitch >= band_count
      (first, second) = halves_at(time, pitch, if time < block_frames { :time } else { :pitch })
      for part in 0..parts {
        sums[node_at(time, pitch) * parts + part] = if is_tile {
          tiles.of_part[part][pitch - band_count][time - block_frames]
        } else {
          sums[first * parts + part] + sums[second * parts + part]
        }
      }
    }
  }

  sums
}

// A part's error is measured against its own energy, so that a soft part is served as well as a
// loud one. That stops at 20 dB below the choir, and at a hush, or room noise would take the bits.
fn part_weights(tiles: Tiles) -> List<F32> {
  energies = List.filled_by(tiles.parts(), part => F64(tiles.energy(part, grid.whole_block)))
  least = energies.sum() / 100.0 + tiles.hush
  energies.map(energy => F32(1.0 / (energy + least)))
}

// For each time node, lists the parts that are silent for a whole frame in which another sings.
fn find_rests(sums: [Energy], parts: Int) -> List<List<Int>> {
  var rests = List.filled(time_nodes, List<Int>())
  for frame in block_frames..time_nodes {
    energies = sums[node_at(frame, 1) * parts..][..parts]
    if energies.sum() == 0 { continue }

    for part, energy in energies {
      if energy > 0 { continue }
      for shift in 0..frame.bit_width() { _ = rests[frame >> shift].push_unique(part) }
    }
  }

  rests
}

// Playing a part alone keeps its share of everything in the cell. That loses some of the part, and
// lets in some of the others. Returns the sum of those errors over the parts.
inline fn cell_error(
  energies: [Energy],
  counts: [u8],
  precision: Precision,
  weights: [F32],
  resting: [Int],
) -> F32 {
  total = energies.sum()
  if total == 0 { return 0.0 }

  // A rest is never merged with singing, so that turning up a resting part changes nothing.
  if resting.any(part => counts[part] > 0) { return F32.infinity() }

  var error: F32 = 0.0
  for part, energy in energies {
    share = F32(counts[part]) * (1.0 / F32(precision.slices))
    (lost, let_in) =
      ((1.0 - share) * (1.0 - share) * F32(energy), share * share * F32(total - energy))
    error += weights[part] * (lost + let_in)
  }

  error
}
