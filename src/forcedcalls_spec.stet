// Says which reports a run has saved, for the claims of `write_reports`.

part of forcedcalls

spec fn has_saved_days(found: Ledger) -> Bool {
  every day in found.days {
    any grants.Writable.save(_, name, saved) returned _ {
      name == report.day_name(day.date) and report.is_day_report(saved, day, found.unreadable)
    }
  }
}
