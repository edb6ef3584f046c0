// Whether there's a GPU. A browser may take it away, as after a long sleep, and then have none for
// a while.
import gpu

// - It's `awaited` as the page starts, and just after a loss, until the browser says if it has one.
//   The clock stands still, but every request is kept.
// - While it's `missing`, the page says so, and drops the requests that need it.
pub type Status = awaited | ready | missing

pub var status = Status.awaited
pub var losses = 0

task find_gpu {
  loop {
    @status = if await gpu.start() { :ready } else { :missing }
    if @status == :ready {
      await gpu.lost()
      @status = :awaited
      @losses += 1
    }

    await sleep(2s)
  }
}
