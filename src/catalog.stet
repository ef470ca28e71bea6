// The software layers that sandboxes are built from.
//
// Layers form a tree, such as a base system, then a language, then a course's files. So a sandbox
// is described by its top layer alone, and the path down from there is its stack.
part proofs/stacks

pub type LayerId = Size
pub type Megabytes = Int where 0 <= it <= 1_000_000_000
pub type WorkTime = Duration where it >= 0s

pub data Layer {
  name: Text,
  size_mb: Megabytes,
  download_time: WorkTime,  // Each host spends this once, however many sandboxes use the layer.
  setup_time: WorkTime,     // Each sandbox spends this.
}

pub type Catalog {
  pub readonly sandbox_mb: Megabytes,  // What a sandbox takes for itself, apart from its layers.
  pub readonly layers: List<Layer> = [],
  pub readonly parents: List<LayerId?> = [],  // By layer, the one that it's on.
  stacks: List<List<LayerId>> = [],
}
  claim @parents.size == @layers.size and @stacks.size == @layers.size
  claim every top, parent in @parents {
    if parent is some(below) {
      below < top and @stacks[top] == @stacks[below] + [top]
    } else {
      @stacks[top] == [top]
    }
  }

// Says whether a sandbox for `top` needs a layer. This goes by the parents alone, so the claims
// that use it don't trust the stored stacks.
pub spec fn Catalog.is_built_on(self, top: Int, layer: Int) -> Bool {
  decreases top

  parent = @parents.get(top) else return false
  top == layer or (parent is some(below) and below < top and @is_built_on(below, layer))
}

pub spec fn is_rising(stack: [LayerId]) -> Bool {
  every later in 0..stack.size {
    every earlier in 0..later { stack[earlier] < stack[later] }
  }
}

pub fn Catalog.new(sandbox_mb: Megabytes) -> Catalog { Catalog { sandbox_mb } }

pub fn Catalog.add(edit self, take layer: Layer, parent: LayerId?) -> ignorable LayerId {
  claim @layers == old @layers + [layer] and @parents == old @parents + [parent]

  id = @layers.size
  var stack = if parent is some(below) { copy @stacks[below] } else { List<LayerId>() }
  stack.push(id)
  @layers.push(layer)
  @parents.push(parent)
  @stacks.push(stack)
  id
}

pub fn Catalog.find(self, name: Str) -> LayerId? { @layers.find_where(layer => layer.name == name) }

// Returns the layers of a sandbox, from the base up to and including `top`.
pub fn Catalog.stack(self, top: LayerId) -> [LayerId] {
  claim every layer: LayerId { result.has(layer) == @is_built_on(top, layer) }
  claim is_rising(result)

  stack = @stacks[top]
  proof stack_follows_parents(self, top)
  stack
}

pub fn Catalog.parent(self, top: LayerId) -> LayerId? { @parents[top] }

// Returns the space that a sandbox's layers take, without the sandbox itself.
pub fn Catalog.stack_mb(self, top: LayerId) -> Int {
  claim result + @sandbox_mb == @space([top])

  stack = @stack(top)
  proof sum_over_stack(stack, @layers.size, layer => @needed_mb(layer, [top]))
  stack.sum(layer => Int(@layers[layer].size_mb))
}

// Returns how long it takes a host that has nothing to download a sandbox's layers.
pub fn Catalog.download_time(self, top: LayerId) -> Duration {
  var total = 0s
  for layer in @stack(top) { total += @layers[layer].download_time }
  total
}

// Returns the highest layer that two kinds of sandbox are both built on.
pub fn Catalog.shared_top(self, one: LayerId, other: LayerId) -> LayerId? {
  @stack(one).common_prefix(@stack(other)).last()
}

// Claims count time in microseconds. A Duration stops at about 36,000 years, and so does this.
pub spec fn capped(micros: Int) -> Int { min(micros, 1 << 60) }

spec fn Catalog.layer_setup(self, layer: Int) -> Int {
  claim result >= 0

  if @layers.get(layer) is some(found) { found.setup_time.micros() } else { 0 }
}

// The setup of the layers that two kinds of sandbox are both built on.
pub spec fn Catalog.shared_setup(self, one: Int, other: Int) -> Int {
  claim 0 <= result

  capped(range_list(0, @layers.size).sum(layer => {
    if @is_built_on(one, layer) and @is_built_on(other, layer) { @layer_setup(layer) } else { 0 }
  }))
}

pub spec fn Catalog.setup(self, top: Int) -> Int { @shared_setup(top, top) }

// Returns how long it takes to set up a sandbox from nothing, once its layers are downloaded.
pub fn Catalog.setup_time(self, top: LayerId) -> Duration {
  claim result.micros() == @setup(top)

  @shared_setup_time(top, top)
}

// Returns how much of a finished sandbox's setup is kept if it's turned into the other kind.
pub fn Catalog.shared_setup_time(self, one: LayerId, other: LayerId) -> Duration {
  claim result.micros() == @shared_setup(one, other)
  claim result.micros() <= @setup(other)

  shared = @stack(one).common_prefix(@stack(other))
  prove every at, layer in shared { layer == @stacks[one][at] }
  prove is_rising(shared)
  var total = 0s
  for at, layer in shared {
    invariant total.micros() == capped(shared[..at].sum(each => @layer_setup(each)))
    invariant total >= 0s

    total += @layers[layer].setup_time
  }

  proof stacks_share_a_prefix(self, one, other, shared.size)
  proof sum_over_stack(shared, @layers.size, layer => @layer_setup(layer))
  total
}

pub spec fn Catalog.is_needed(self, layer: Int, tops: [LayerId]) -> Bool {
  any top in tops { @is_built_on(top, layer) }
}

spec fn Catalog.needed_mb(self, layer: Int, tops: [LayerId]) -> Int {
  if 0 <= layer < @layers.size and @is_needed(layer, tops) { @layers[layer].size_mb } else { 0 }
}

// The space that sandboxes take on one host: each one's own, and once for each layer that any
// needs.
pub spec fn Catalog.space(self, tops: [LayerId]) -> Int {
  tops.size * @sandbox_mb + range_list(0, @layers.size).sum(layer => @needed_mb(layer, tops))
}

// Says for each layer whether any of these sandboxes needs it.
pub fn Catalog.needed_layers(self, tops: [LayerId]) -> List<Bool> {
  claim result.size == @layers.size
  claim every layer, is_marked in result { is_marked == @is_needed(layer, tops) }

  var marks = List.filled(@layers.size, false)
  for at, top in tops {
    stack = @stack(top)
    for done, layer in stack {
      invariant every other, is_marked in marks {
        is_marked == (@is_needed(other, tops[..at]) or stack[..done].has(other))
      }

      marks[layer] = true
    }
  }

  marks
}

pub fn Catalog.space_mb(self, tops: [LayerId]) -> Int {
  claim result == @space(tops)

  var layers_mb = 0
  for layer, is_marked in @needed_layers(tops) {
    if is_marked { layers_mb += @layers[layer].size_mb }
  }

  tops.size * @sandbox_mb + layers_mb
}

// Taking sandboxes away never takes more space.
pub proof fn fewer_fit(layers: Catalog, fewer: [LayerId], more: [LayerId]) {
  require fewer.size <= more.size, every top in fewer { more.has(top) }
  claim layers.space(fewer) <= layers.space(more)
}
