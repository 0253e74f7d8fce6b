import ./geometry { Block, Span }

pub fn block(x: (Int, Int), y: (Int, Int), z: (Int, Int)) -> Block {
  Block {
    x: Span { low: x.0, high: x.1 },
    y: Span { low: y.0, high: y.1 },
    z: Span { low: z.0, high: z.1 },
  }
}
