import ../testing/tiny { Rewinds, Tiny }

test "a freeze is refilling just while there's some reserve" (tiny: Tiny, rewinds: Rewinds) {
  for session in tiny.sessions(rewinds) {
    analysis = analyze(session)
    for clock in 0..session.end {
      expect analysis.is_refilling_at(clock)
        == (analysis.freeze_at(clock) is not none and analysis.reserve_at(clock) > 0)
    }
  }
}
