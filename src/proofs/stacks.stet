// Lemmas about the catalog's stacks.
part of catalog

// A stack has each layer that its top is built on, once and from the base up, and no others.
proof fn stack_follows_parents(layers: Catalog, top: LayerId) {
  require top < layers.layers.size
  claim every layer: LayerId {
    layers.stacks[top].has(layer) == layers.is_built_on(top, layer)
  }

  claim is_rising(layers.stacks[top])
  claim every layer in layers.stacks[top] { layer <= top }
  decreases top

  if layers.parents[top] is some(below) { stack_follows_parents(layers, below) }
}

// Adding up a stack is the same as adding up all the layers, and leaving out those it doesn't have.
pub proof fn sum_over_stack(stack: [LayerId], count: Size, amount: fn(Int) -> Int) {
  require is_rising(stack), every layer in stack { layer < count }
  claim stack.sum(layer => amount(layer))
    == range_list(0, count)
      .sum(layer => if stack.any(each => each == layer) { amount(layer) } else { 0 })
  decreases count

  if count == 0 { return }
  rest = if stack.last() == count - 1 { stack[..stack.size - 1] } else { stack }
  sum_over_stack(rest, count - 1, amount)
}

// The part of a stack up to any of its layers is that layer's own stack.
proof fn stacks_nest(layers: Catalog, top: LayerId) {
  require top < layers.layers.size
  claim every at, layer in layers.stacks[top] {
    layer <= top and layers.stacks[layer] == layers.stacks[top][..at + 1]
  }

  decreases top

  if layers.parents[top] is some(below) { stacks_nest(layers, below) }
}

// Once two stacks part ways, after `size` layers, they have no more in common.
proof fn stacks_share_a_prefix(layers: Catalog, one: LayerId, other: LayerId, size: Size) {
  require one < layers.layers.size, other < layers.layers.size

  spec left = layers.stacks[one]
  spec right = layers.stacks[other]

  require size <= left.size, size <= right.size, left[..size] == right[..size]
  require size == min(left.size, right.size) or left[size] != right[size]

  claim every layer: LayerId {
    left[..size].has(layer) == (left.has(layer) and right.has(layer))
  }

  stacks_nest(layers, one)
  stacks_nest(layers, other)

  // A layer that's in both has the same stack below it in both, so it comes before they part.
  prove every i in 0..left.size {
    every j in 0..right.size {
      if left[i] == right[j] { i == j and i < size }
    }
  }
}
