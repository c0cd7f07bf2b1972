import sim

test "work that takes over 5 seconds gets one notice, and is neither stopped nor held up" {
  sim.set_max_delay(0ms)
  needed = each(0s, 4900ms, 5100ms, 11s, 240h)
  start = Clock.monotonic()
  expect with_notice_if_slow(() => tasks.sleep(needed)) == :woke
  expect Clock.monotonic() - start == needed
  expect Log.line.calls.size == if needed > 5s { 1 } else { 0 }
}

test "work that ends just as the time is up still gives its result, with one notice at most" {
  simulate(() => {
    outcome = with_notice_if_slow(() => {
      _ = tasks.sleep(5s)
      42
    })

    expect outcome == 42 and Log.line.calls.size <= 1
  })
}
