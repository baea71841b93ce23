// What the singer's chosen volumes do to a map's cells.
import ./grid { Area }
import ./share_map { ShareMap }
import ./shares { Shares, whole }

// A percentage of the level at which the part was recorded.
pub type Volume = u32

pub const unchanged = 100

// The gain that leaves a cell as it is.
pub const unity = whole * unchanged

// A cell that's to be multiplied by `gain / unity`.
pub data Change { area: Area, gain: Int }

// Each part's volume counts in proportion to its share.
pub fn gain(shares: Shares, volumes: [Volume]) -> Int {
  require volumes.size == shares.of_part.size

  // If the parts that hold a share all have one volume, that's the cell's. The others have no say.
  claim every volume: Volume {
    if every part in 0..volumes.size { shares.of_part[part] == 0 or volumes[part] == volume } {
      result == whole * volume
    }
  }

  var total = 0
  for part, share in shares.of_part {
    invariant every volume: Volume {
      if every k in 0..part { shares.of_part[k] == 0 or volumes[k] == volume } {
        total == shares.of_part[..part].sum() * volume
      }
    }

    total += Int(share) * volumes[part]
  }

  total
}

// Lists the cells that the volumes make louder or softer.
pub fn changes(map: ShareMap, volumes: [Volume]) -> List<Change> {
  claim if every volume in volumes { volume == 100 } { result.is_empty() }

  var found = List<Change>()
  for cell in map.cells {
    cell_gain = gain(cell.shares, volumes)
    if cell_gain != unity { found.push(Change { area: cell.area, gain: cell_gain }) }
  }

  found
}
