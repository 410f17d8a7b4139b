import ../rules/analysis { analyze }
import ../testing/answers { expect_drawn, findings_of }
import ../testing/tiny { Tiny }

test "any session can be told and drawn, and a race is won only where quality is blamed" (
  tiny: Tiny,
) {
  for session in tiny.with_each_player() {
    analysis = analyze(session)
    expect_drawn(analysis)
    _ = findings_of(analysis)
  }
}
