// Finds the browser's GPU, and finds another if that one is lost.
import gpu

// Each GPU that the browser gives has a new number, since what was on the last one is gone.
pub type GpuState = sought | missing | ready(Int)

pub var state = GpuState.sought

// A browser may take its GPU away, as after a long sleep, and then have none for a while.
task find_gpu {
  var found = 0
  loop {
    if await gpu.start() {
      found += 1
      @state = :ready(found)
      await gpu.lost()
      @state = :sought
    } else {
      @state = :missing
    }

    await sleep(2s)
  }
}
