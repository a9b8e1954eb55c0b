// Counts down from a time that the server gave. The server sends a length of time and not a moment,
// since this device's clock may be wrong.
pub helper countdown(from: Duration, on.end) {
  pub var left = from
  pub live seconds = @left.round_up(1s).seconds()

  task tick {
    restart on from

    started = Clock.now()
    @left = from
    while @left > 0s {
      await sleep(min(@left, 250ms))
      @left = max(from - (Clock.now() - started), 0s)
    }

    await on.end()
  }
}
