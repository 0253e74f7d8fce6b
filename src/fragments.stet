// Finds the separate pieces that some blocks of wood make up.
import ./geometry { Axis, Block, Side }

// Returns the blocks of each piece.
pub fn fragments(wood: [Block]) -> List<List<Block>> {
  planes = by_plane(wood)
  var found = List<List<Block>>(), is_taken = List.filled(wood.size, false)
  for start in 0..wood.size {
    if not is_taken[start] { found.push(gather(wood, planes, start, edit is_taken)) }
  }

  found
}

// The positions of the blocks that have a given side at a given place. It spares a panel with
// thousands of cuts from having each of its blocks compared with every other.
type Planes = Map<(Side, Int), List<Size>>

fn by_plane(wood: [Block]) -> Planes {
  var planes: Planes = Map()
  for index, block in wood {
    for side in Side.all { planes.get_or_insert((side, block.at(side)), []).push(index) }
  }

  planes
}

// Takes the block at `start` and all that hold on to it.
fn gather(wood: [Block], planes: Planes, start: Size, edit is_taken: List<Bool>) -> List<Block> {
  is_taken[start] = true
  var gathered: List<Block> = [wood[start]], done = 0
  while done < gathered.size {
    block = gathered[done]
    for side in Side.all {
      facing = planes.get((side.opposite(), block.at(side))) else continue
      for index in facing {
        if is_taken[index] or not are_joined(block, wood[index]) { continue }
        is_taken[index] = true
        gathered.push(wood[index])
      }
    }

    done += 1
  }

  gathered
}

// Wood that meets only along a line or at a point isn't joined.
fn are_joined(one: Block, other: Block) -> Bool {
  one.touches(other) and Axis.all.count(axis => one.along(axis).overlaps(other.along(axis))) >= 2
}
