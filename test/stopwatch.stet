// This has no main, so it isn't a script. The scripts that compare times import it.

const rounds = 50

// Other work on the machine can only make a round slower, so the fastest round is the one to judge.
pub fn fastest_micros<E>(round: fn() fails E) -> Int fails E {
  var fastest = forever
  for _ in 0..rounds {
    start = Clock.monotonic()
    round()
    fastest = min(fastest, Clock.monotonic() - start)
  }

  fastest.micros()
}
