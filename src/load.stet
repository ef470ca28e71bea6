// A running total of the space and builder's time that a host has promised.
import ./catalog { Catalog, LayerId, WorkTime, capped }

pub type Load {
  pub readonly layers: Frozen<Catalog>,
  pub readonly download_left: List<WorkTime>,  // By layer.
  pub readonly is_counted: List<Bool>,         // By layer, so that each is paid for once.
  pub readonly time: Duration = 0s,
  pub readonly space_mb: Int = 0,
}
  claim @is_counted.size == @download_left.size

pub fn Load.new(take layers: Frozen<Catalog>, take download_left: List<WorkTime>) -> Load {
  is_counted = List.filled(download_left.size, false)
  Load { layers, download_left, is_counted }
}

pub spec fn Load.uncounted_download(self, layer: Int) -> Int {
  claim result >= 0

  if @is_counted.get(layer) == false { @download_left[layer].micros() } else { 0 }
}

pub spec fn Load.extra_downloads(self, top: LayerId) -> Int {
  claim result >= 0

  range_list(0, @download_left.size).sum(layer => {
    if @layers.is_built_on(top, layer) { @uncounted_download(layer) } else { 0 }
  })
}

// Returns the builder's time that one more sandbox would add, if `built` of its setup is done.
pub fn Load.extra_time(self, top: LayerId, built: WorkTime) -> Duration {
  spec setup_left = @layers.setup(top) - built.micros()
  claim if setup_left >= 0 {
    result.micros() == capped(setup_left + @extra_downloads(top))
  }

  stack = @layers.stack(top)
  var time = @layers.setup_time(top) - built
  for at, layer in stack {
    invariant every each in stack[..at] { each < @download_left.size }
    invariant if setup_left >= 0 {
      time >= 0s
        and time.micros() == capped(setup_left + stack[..at].sum(each => @uncounted_download(each)))
    }

    if not @is_counted[layer] { time += @download_left[layer] }
  }

  proof catalog.sum_over_stack(stack, @download_left.size, layer => @uncounted_download(layer))
  time
}

pub fn Load.extra_mb(self, top: LayerId) -> Int {
  var space_mb: Int = @layers.sandbox_mb
  for layer in @layers.stack(top) {
    if not @is_counted[layer] { space_mb += @layers.layers[layer].size_mb }
  }

  space_mb
}

// Says whether one more sandbox holds work that has begun. That's any of its setup, or a download
// that has begun and that no sandbox so far needs. So a download is the work of just one sandbox,
// and the order in which they're added decides which.
pub fn Load.adds_begun_work(self, top: LayerId, built: WorkTime) -> Bool {
  built > 0s or @layers.stack(top).any(layer => {
    not @is_counted[layer] and @download_left[layer] < @layers.layers[layer].download_time
  })
}

pub fn Load.add(edit self, top: LayerId, built: WorkTime) {
  spec setup_left = (old @layers).setup(top) - built.micros()
  claim if setup_left >= 0 and old @time >= 0s {
    @time.micros() == capped((old @time).micros() + setup_left + (old self).extra_downloads(top))
  }

  claim every layer, is_counted in @is_counted {
    is_counted == ((old @is_counted)[layer] or @layers.is_built_on(top, layer))
  }

  claim identical(@layers, old @layers) and @download_left == old @download_left

  @time += @extra_time(top, built)
  @space_mb += @extra_mb(top)
  stack = @layers.stack(top)
  for at, layer in stack {
    invariant every other, is_counted in @is_counted {
      is_counted == ((old @is_counted)[other] or stack[..at].has(other))
    }

    @is_counted[layer] = true
  }
}
