// A bundle's state from one inspection to the next. It uses no ports, so its rules can be proved.
import ./inspection { Contents, Delay, Reading, Writers, has_every_page, is_clear, is_founded }
import ./verdict { Failure, Verdict }

pub type QuietPeriod = Duration where it > 0s, "has to be longer than 0s"

// An inspection takes time, and nothing says when in it a fact was true. So a quiet period is
// measured from the end of one inspection to the beginning of another.
pub data Span { began: MonotonicTime, ended: MonotonicTime }

pub type Status = delayed(List<Delay>) | settling | checking | failed(Failure) | ready(Contents)

// Whether the quiet period has run out.
pub fn Status.is_settled(self) -> Bool {
  claim result == (self is not :delayed(_) | :settling)

  self is :checking | :failed(_) | :ready(_)
}

// One inspection, as the proofs remember it.
pub data Seen { ended: MonotonicTime, reading: Reading, was_clear: Bool }

pub type Bundle {
  pub readonly quiet: QuietPeriod,
  pub readonly needs_pass: Bool,
  pub readonly status: Status = :settling,
  // What the latest inspection found, or none if something delayed the bundle then.
  pub readonly baseline: Contents? = none,
  pub readonly quiet_since: MonotonicTime = MonotonicTime.distant_past(),
  pub readonly inspected_at: MonotonicTime = MonotonicTime.distant_past(),
  pub readonly verdict: Verdict? = none,
  pub readonly history: ProofOnly<List<Seen>> = proof_only([]),
}
  claim @baseline is none or @status is not :delayed(_)
  claim if @status is :ready(contents) { @baseline == contents }
  claim if @status.is_settled() {
    @baseline is not none and @inspected_at - @quiet_since >= @quiet
  }
  claim if @verdict is some(given) {
    @status.is_settled() and given.began - @quiet_since >= @quiet
  }
  claim if @status is :ready(_) and @needs_pass { has_passed_by(@verdict, @inspected_at) }
  claim if @status is :checking | :failed(_) { @needs_pass }
  claim (if @status is :failed(why) { some(why) } else { none }) == @verdict?.failure
  claim if @baseline is some(contents) { has_every_page(contents) }
  // A bundle that's held back has a reason.
  claim if @status is :delayed(reasons) { reasons.size > 0 }
  claim every seen in @history { seen.ended <= @inspected_at }
  claim every seen in @history {
    if seen.ended > @quiet_since { @baseline is some(contents) and confirms(seen, contents) }
  }

pub spec fn has_passed_by(verdict: Verdict?, time: MonotonicTime) -> Bool {
  verdict is some(given) and given.failure is none and given.ended <= time
}

pub spec fn confirms(seen: Seen, contents: Contents) -> Bool {
  seen.was_clear and seen.reading is :complete(found) and found == contents
}

// `next` is the state that `earlier` has after one more inspection. Anything but the same clear
// findings restarts the quiet period, and it has settled exactly when that has passed.
pub spec fn follows(
  next: Bundle,
  earlier: Bundle,
  reading: Reading,
  writers: Writers,
  span: Span,
) -> Bool {
  was_clear = is_clear(reading, writers)
  is_undisturbed = was_clear and reading is :complete(found) and earlier.baseline == found
  identical(next.history, earlier.history + [Seen { ended: span.ended, reading, was_clear }])
    and next.quiet_since == (if is_undisturbed { earlier.quiet_since } else { span.ended })
    and (next.baseline is some(kept) and reading is :complete(latest) and kept == latest)
      == was_clear
    and (next.status is :delayed(_)) == not was_clear
    and (if next.status is :delayed(reasons) {
      every reason in reasons { is_founded(reason, reading, writers) }
    })
    and next.status.is_settled()
      == (is_undisturbed and span.began - next.quiet_since >= earlier.quiet)
    and next.verdict == (if is_undisturbed { earlier.verdict } else { none })
    and (next.status is :ready(_))
      == (next.status.is_settled()
        and (not earlier.needs_pass or has_passed_by(earlier.verdict, span.began)))
}

// `next` is the state that `earlier` has after a touch: it has no notice, no quiet time and no
// verdict, and keeps its delays and its past.
pub spec fn is_restarted(next: Bundle, earlier: Bundle) -> Bool {
  next.baseline is none
    and next.verdict is none
    and next.status == (if earlier.status.is_settled() { :settling } else { earlier.status })
    and identical(next.history, earlier.history)
}

// `next` is the state that `earlier` has after a verdict. Only the first counts, and only if its
// check began after the quiet period.
pub spec fn is_judged(next: Bundle, earlier: Bundle, verdict: Verdict) -> Bool {
  counts = earlier.awaits_verdict() and verdict.began - earlier.quiet_since >= earlier.quiet
  next.verdict == (if counts { some(verdict) } else { earlier.verdict })
    and (next.status is :ready(_)) == (earlier.status is :ready(_))
    and next.status.is_settled() == earlier.status.is_settled()
    and identical(next.baseline, earlier.baseline)
    and next.quiet_since == earlier.quiet_since
    and identical(next.history, earlier.history)
}

pub fn Bundle.new(quiet: QuietPeriod, needs_pass: Bool = false) -> Bundle {
  claim result.needs_pass == needs_pass and result.verdict is none
  claim result.quiet == quiet and result.baseline is none and result.history.size == 0

  Bundle { quiet, needs_pass }
}

// Whether its check is due or running.
pub fn Bundle.awaits_verdict(self) -> Bool {
  claim result == (@needs_pass and @status.is_settled() and @verdict is none)

  @status is :checking and @verdict is none
}

// Whether it has passed, and has yet to be found still settled.
pub fn Bundle.awaits_confirmation(self) -> Bool { @status is :checking and @verdict is not none }

// Whether an inspection that begins now should also ask Linux about writers that aren't helpers.
// Asking takes a lease for an instant, which could make a helper's nonblocking `open` fail. So it's
// left until the bundle seems finished, and then repeated for as long as it finds such a writer.
pub fn Bundle.needs_last_check(self, now: MonotonicTime) -> Bool {
  match @status {
    :delayed(delays) => delays.any(delay => delay is :open(_, :unidentified))
    :settling | :checking | :failed(_) | :ready(_) => now - @quiet_since >= @quiet
  }
}

// Notes that it was touched after the latest inspection. The next one starts a new quiet period.
pub fn Bundle.disturb(edit self) {
  claim is_restarted(self, old self)

  if @status.is_settled() { @status = :settling }
  @baseline = none
  @verdict = none
  @quiet_since = @inspected_at
}

// Takes a check's verdict, unless that check belongs to an earlier quiet period. A pass only counts
// from the next inspection, since nothing would have reported a helper that opened a page
// meanwhile.
pub fn Bundle.judge(edit self, verdict: Verdict) {
  claim is_judged(self, old self, verdict)

  if not @awaits_verdict() or verdict.began - @quiet_since < @quiet { return }
  if verdict.failure is some(why) { @status = :failed(why) }
  @verdict = verdict
}

pub fn Bundle.observe(edit self, reading: Reading, writers: Writers, span: Span) {
  require @inspected_at <= span.began <= span.ended

  claim follows(self, old self, reading, writers, span)
  claim @quiet == old @quiet and @needs_pass == old @needs_pass

  // It never settles on an inspection that wasn't due to ask Linux about other writers.
  claim if @status.is_settled() { (old self).needs_last_check(span.began) }

  // Clerks never get a bundle that was unfinished, or any different, within the last quiet period.
  claim if @status is :ready(announced) {
    every seen in @history {
      if span.began - seen.ended < @quiet { confirms(seen, announced) }
    }
  }

  delays = inspection.delays(reading, writers)
  if reading is :complete(contents) and delays.is_empty() {
    if @baseline == contents {
      @status = if span.began - @quiet_since < @quiet {
        :settling
      } else if @needs_pass {
        status_by_verdict(@verdict, contents, span)
      } else {
        :ready(contents)
      }
    } else {
      @status = :settling
      @baseline = contents
      @verdict = none
      @quiet_since = span.ended
    }
  } else {
    @status = :delayed(delays)
    @baseline = none
    @verdict = none
    @quiet_since = span.ended
  }

  @inspected_at = span.ended
  @history = proof_only(
    @history + [Seen { ended: span.ended, reading, was_clear: is_clear(reading, writers) }],
  )
}

fn status_by_verdict(verdict: Verdict?, contents: Contents, inspection: Span) -> Status {
  given = verdict else return :checking
  if given.failure is some(why) { return :failed(why) }
  if given.ended <= inspection.began { :ready(contents) } else { :checking }
}
