// A running total of the space and builder's time that a host has promised.
import ./catalog { Catalog, LayerId }

pub type Load {
  layers: Frozen<Catalog>,
  download_left: List<Duration>,  // By layer.
  is_counted: List<Bool>,         // By layer, so that each is paid for once.
  pub readonly time: Duration = 0s,
  pub readonly space_mb: Int = 0,
}

pub fn Load.new(take layers: Frozen<Catalog>, take download_left: List<Duration>) -> Load {
  is_counted = List.filled(download_left.size, false)
  Load { layers, download_left, is_counted }
}

// Returns the builder's time that one more sandbox would add, if `built` of its setup is done.
pub fn Load.extra_time(self, top: LayerId, built: Duration) -> Duration {
  var time = @layers.setup_time(top) - built
  for layer in @layers.stack(top) {
    if not @is_counted[layer] { time += @download_left[layer] }
  }

  time
}

pub fn Load.extra_mb(self, top: LayerId) -> Int {
  var space_mb: Int = @layers.sandbox_mb
  for layer in @layers.stack(top) {
    if not @is_counted[layer] { space_mb += @layers.layers[layer].size_mb }
  }

  space_mb
}

pub fn Load.add(edit self, top: LayerId, built: Duration) {
  @time += @extra_time(top, built)
  @space_mb += @extra_mb(top)
  for layer in @layers.stack(top) { @is_counted[layer] = true }
}
