// Cuts in a cube of 3 by 3 by 3, which is so small that random ones often part it.
import ../geometry { Block, Span }
import ./helpers { block }
import ./workshop { Vector, cubes }

pub const small_cube = block((0, 3), (0, 3), (0, 3))

// The first and the last layer that a cut takes along an axis, in either order.
pub type Layer = Int where 0 <= it <= 2
pub data SmallCut { x: (Layer, Layer), y: (Layer, Layer), z: (Layer, Layer) }

pub fn SmallCut.block(self) -> Block { Block { x: span(@x), y: span(@y), z: span(@z) } }

fn span(layers: (Layer, Layer)) -> Span {
  Span { low: min(layers.0, layers.1), high: max(layers.0, layers.1) + 1 }
}

pub fn cubes_in(blocks: [Block]) -> Set<Vector> {
  Set.of(blocks.flat_map(wood => {
    cubes([wood.x.low, wood.y.low, wood.z.low], [wood.x.high, wood.y.high, wood.z.high])
  }))
}
