// The volumes that a singer chooses, and what they do to a map's cells.
import ./grid { Area, band_count }
import ./mdct { block_frames }
import ./share_map { Cell, ShareMap }
import ./shares { Shares, whole }

// How loud to play a part, as a percentage of how it was recorded.
pub type Volume = u32

pub const unchanged = 100

// The gain that leaves a cell as it is.
pub const unity = whole * unchanged

// A volume as the singer gives it, such as alto=200.
pub data NamedVolume { name: Text, volume: Volume }

pub NamedVolume is Shown {
  fn text(self) -> Text { "{@name}={@volume}" }
}

pub NamedVolume is FromText {
  misfit = "must be a part's name and a whole percentage, such as alto=200"

  fn read(text: Str) -> NamedVolume? {
    (name, percent) = text.cut_last('=')
    NamedVolume { name, volume: try Volume.of(try (try percent).parse_digits(10)) }
  }
}

pub data UnknownPart { message: Text }

// The last volume that's given for a name, or `others` if there's none.
spec fn last_volume(name: Str, named: [NamedVolume], others: Volume) -> Volume {
  last = named.last() else return others
  if last.name == name { last.volume } else { last_volume(name, named[..named.size - 1], others) }
}

// Returns a volume for each of the parts.
pub fn choose(names: [Text], named: [NamedVolume], others: Volume) -> List<Volume> {
  claim succeeds == every given in named { names.has(given.name) }
  claim if succeeds {
    result.size == names.size and every part in 0..names.size {
      if not names[..part].has(names[part]) {
        result[part] == last_volume(names[part], named, others)
      }
    }
  }

  var chosen = List.filled(names.size, others)
  for NamedVolume { name, volume } in named {
    part = names.find(name) else fail UnknownPart {
      message: "there's no part named {name}; the parts are {names.join(", ")}",
    }

    chosen[part] = volume
  }

  chosen
}

// A cell that's to be multiplied by `gain / unity`.
pub data Change { area: Area, gain: Int }

// Each part's volume counts in proportion to its share.
pub spec fn weighted(shares: Shares, volumes: [Volume]) -> Int {
  range_list(0, volumes.size).sum(part => (shares.of_part.get(part) else 0) * volumes[part])
}

pub fn gain(shares: Shares, volumes: [Volume]) -> Int {
  require volumes.size == shares.of_part.size

  claim result == weighted(shares, volumes)

  // If the parts that hold a share all have one volume, that's the cell's. The others have no say.
  claim every volume: Volume {
    if every part in 0..volumes.size { shares.of_part[part] == 0 or volumes[part] == volume } {
      result == whole * volume
    }
  }

  var total = 0
  for part, share in shares.of_part {
    invariant every volume: Volume {
      if every k in 0..part { shares.of_part[k] == 0 or volumes[k] == volume } {
        total == shares.of_part[..part].sum() * volume
      }
    }

    total += Int(share) * volumes[part]
  }

  total
}

// The gain that some changes give a tile.
pub spec fn gain_at(changes: [Change], band: Int, frame: Int) -> Int {
  last = changes.last() else return unity
  if last.area.holds(band, frame) { return last.gain }
  gain_at(changes[..changes.size - 1], band, frame)
}

// Every tile gets the gain that its cell's shares give it.
pub spec fn follow_shares(changes: [Change], cells: [Cell], volumes: [Volume]) -> Bool {
  every cell in cells {
    every band in 0..band_count {
      every frame in 0..block_frames {
        if cell.area.holds(band, frame) {
          gain_at(changes, band, frame) == weighted(cell.shares, volumes)
        }
      }
    }
  }
}

// Lists the cells that the volumes make louder or softer.
pub fn changes(map: ShareMap, volumes: [Volume]) -> List<Change> {
  claim if every volume in volumes { volume == 100 } { result.is_empty() }
  claim follow_shares(result, map.cells, volumes)

  var found = List<Change>()
  for at, cell in map.cells {
    invariant follow_shares(found, map.cells[..at], volumes)
    invariant every band in 0..band_count {
      every frame in 0..block_frames {
        gain_at(found, band, frame) == unity
          or any done in map.cells[..at] { done.area.holds(band, frame) }
      }
    }

    prove every band in 0..band_count {
      every frame in 0..block_frames {
        if cell.area.holds(band, frame) {
          map.cells[..at].count(done => done.area.holds(band, frame)) == 0
        }
      }
    }

    cell_gain = gain(cell.shares, volumes)
    if cell_gain != unity { found.push(Change { area: cell.area, gain: cell_gain }) }
  }

  found
}
