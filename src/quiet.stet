// What a `quiet` line means, and what it can't do: rules 13 and 14 of NOTES.md. Nothing here is
// run.
import ./block { Block, height_after }
import ./findings { Findings, Warning }
import ./job { Job }
import ./repeats { Window }
import ./report { Report }
import ./surface

spec fn depth_of(warning: Warning) -> Int {
  match warning {
    :rapid(spot) | :holder(spot) | :gouge(spot) => spot.depth
    :cutter_on_clamp(_) | :holder_on_clamp(_) => 0
  }
}

pub spec fn is_as_bad(one: Warning, other: Warning) -> Bool {
  one.kind() == other.kind() and depth_of(one) >= depth_of(other)
}

pub spec fn has_as_bad(found: Findings, warning: Warning) -> Bool {
  claim result == any earlier: Warning { found.has(earlier) and is_as_bad(earlier, warning) }

  found.has(counterpart(found, warning)) and is_as_bad(counterpart(found, warning), warning)
}

// The only warning of the same kind that these findings could have.
spec fn counterpart(found: Findings, warning: Warning) -> Warning {
  match warning {
    :rapid(spot) => :rapid(found.rapid else spot)
    :holder(spot) => :holder(found.holder else spot)
    :gouge(spot) => :gouge(found.gouge else spot)
    :cutter_on_clamp(_) | :holder_on_clamp(_) => warning
  }
}

// `before` has the reports on all the moves before the warning's own.
pub spec fn is_repeat(warning: Warning, before: [Report], window: Int) -> Bool {
  any done in max(before.size - window, 0)..before.size { has_as_bad(before[done].found, warning) }
}

// Says that a report sends each of its move's warnings, unless it's a repeat.
pub spec fn sends_all_but_repeats(report: Report, before: [Report], window: Int) -> Bool {
  opaque

  every warning: Warning {
    report.sends(warning) == (report.found.has(warning) and not is_repeat(warning, before, window))
  }
}

// Says that of each of the reports on a job's first moves.
pub spec fn each_sends_all_but_repeats(reports: [Report], window: Int) -> Bool {
  opaque

  every done, report in reports { sends_all_but_repeats(report, reports[..done], window) }
}

pub proof fn the_first_warning_of_each_kind_is_sent(
  reports: [Report],
  window: Int,
  done: Size,
  warning: Warning,
) {
  require each_sends_all_but_repeats(reports, window),
    done < reports.size,
    reports[done].found.has(warning)
  require every report in reports[..done] {
    every earlier: Warning {
      if report.found.has(earlier) { earlier.kind() != warning.kind() }
    }
  }

  claim reports[done].sends(warning)
}

// This holds of any warning, and so of the deepest, however early the run ends.
pub proof fn one_as_deep_is_sent_no_later(
  reports: [Report],
  window: Int,
  done: Size,
  warning: Warning,
) {
  require each_sends_all_but_repeats(reports, window), done < reports.size
  decreases done

  claim if reports[done].found.has(warning) {
    any at in 0..=done {
      any sent: Warning { reports[at].sends(sent) and is_as_bad(sent, warning) }
    }
  }

  // A repeat is no worse than some earlier warning, and this already holds of all of those.
  prove every before in 0..done {
    every earlier: Warning {
      if reports[before].found.has(earlier) {
        any at in 0..=before {
          any sent: Warning { reports[at].sends(sent) and is_as_bad(sent, earlier) }
        }
      }
    }
  } by {
    one_as_deep_is_sent_no_later(reports, window, before, earlier)
  }
}

pub proof fn without_the_line_every_warning_is_sent(reports: [Report], done: Size) {
  require each_sends_all_but_repeats(reports, 0), done < reports.size

  claim every warning: Warning {
    reports[done].sends(warning) == reports[done].found.has(warning)
  }
}

// A section has just these heights.
pub proof fn quiet_changes_no_height(job: Job, window: Window, count: Int, column: Int, row: Int) {
  decreases max(count, 0)

  claim height_after(Job { ..job, quiet: window }, count, column, row)
    == height_after(job, count, column, row)

  if count > 0 { quiet_changes_no_height(job, window, count - 1, column, row) }
}

// A move's amount is just the block's volume before it, less that after it.
pub proof fn quiet_changes_no_volume(plain: Block, quiet: Block) {
  require identical(quiet.job.value, Job { ..plain.job.value, quiet: quiet.job.quiet })
  require quiet.moves_done == plain.moves_done, quiet.surface.area == plain.surface.area

  claim quiet.surface.volume() == plain.surface.volume()

  surface.same_heights_same_volume(quiet.surface, plain.surface)
}
