// Finds the forced calls in a film production's daily call sheets. Start with `write_reports`.

pub module

part src/forcedcalls_spec

import grants
import io
import time
import zone
import ./src/folder
import ./src/ledger
import ./src/report
import ./src/sheet
import ./src/shift
import ./src/travel
import ./src/turnaround

pub type BadLine = sheet.BadLine
pub type ConflictingLocation = travel.ConflictingLocation
pub type Day = ledger.Day
pub type Ledger = ledger.Ledger
pub type Minutes = shift.Minutes
pub type Shift = shift.Shift
pub type ShiftTime = shift.ShiftTime
pub type TravelTable = travel.TravelTable
pub type Turnaround = turnaround.Turnaround
pub type UnreadableSheet = sheet.UnreadableSheet
pub type UtcMinute = shift.UtcMinute
pub type Verdict = turnaround.Verdict

// Reads the call sheets in `sheets`, saves a report for each day and a summary in `reports`, and
// returns what they say. A sheet or a line that can't be read doesn't fail the call, so look at
// both `unreadable` and `bad_lines`. The summary says UNFINISHED from before the first day's report
// is saved until after the last.
//
// A file whose name begins with a date and doesn't end with .csv is an unreadable sheet, unless
// it's a copy that has its sheet's name. README.md says what else may be kept in the folder.
//
// Each run replaces the earlier verdicts, and a first call isn't checked against sheets in another
// folder, so keep a shoot's sheets together.
//
// - `clocks` is the time zone that the sheets are written in.
// - `required_turnaround` gets a name as a sheet spells it, less any extra spaces, and that sheet's
//   date. It returns the minutes of rest that the person is due before that day's call, or none if
//   it doesn't know them. It's also asked about the name on a bad line, which could be anybody's if
//   that isn't known. If it fails, so does this call, and nothing has been written.
pub fn write_reports<E>(
  sheets: grants.Readable,
  reports: grants.Writable,
  travel_table: TravelTable,
  clocks: zone.Zone,
  required_turnaround: readonly fn(Str, time.Date) -> Minutes? fails E,
) -> Ledger fails E | io.Error uses files {
  // All changes go through the handle for the report folder.
  claim never uses files except [files.read, grants.Writable.make_folders, grants.Writable.save]
  claim before grants.Writable.make_folders(target, _, _) { identical(target, reports) }
  claim before grants.Writable.save(target, _, _) { identical(target, reports) }

  // Nothing is written until every call has been measured.
  claim before grants.Writable.make_folders(_, _, _) { ledger.build returned _ }
  claim before grants.Writable.save(_, _, _) { ledger.build returned _ }

  // What's returned is the ledger of the caller's sheets, by the caller's table, clocks and lookup.
  claim if succeeds {
    any folder.read_all(source, production) returned contents {
      identical(source, sheets)
        and identical(production.travel, travel_table)
        and identical(production.clocks, clocks)
        and ledger.is_ledger_of(result, contents, production)
    }
  }

  // It's returned as it was built, so the claims about order and repeated calls hold of it too.
  claim if succeeds {
    any ledger.build(_, _, _) returned built { result == built }
  }

  claim if succeeds {
    every day in result.days {
      every call in day.turnarounds {
        required_turnaround(call.shift.person, call.shift.sheet_date) returns due
          and call.required == due
      }
    }
  }

  // A bad line only belongs to someone whom the caller's lookup knows.
  claim if succeeds {
    every bad in result.bad_lines {
      if bad.person is some(person) {
        required_turnaround(person, bad.sheet_date) returns due and due is not none
      }
    }
  }

  // Each day that's returned has had its report saved.
  claim if succeeds { has_saved_days(result) }

  // So has the summary of what's returned.
  claim if succeeds {
    any grants.Writable.save(_, name, saved) returned _ {
      name == report.summary_name and report.is_summary(saved, result)
    }
  }

  // A day's report only changes while the summary says UNFINISHED.
  claim before grants.Writable.save(_, name, _) {
    if name != report.summary_name {
      (any grants.Writable.save(_, earlier, _) returned _ { earlier == report.summary_name })
        and every grants.Writable.save(_, earlier, saved) returned _ {
          earlier != report.summary_name or report.is_unfinished_summary(saved)
        }
    }
  }

  // Any other summary is this run's, and every report that it counts has been saved by this run.
  claim before grants.Writable.save(_, name, saved) {
    if name == report.summary_name and not report.is_unfinished_summary(saved) {
      any ledger.build(_, _, _) returned built {
        report.is_summary(saved, built) and has_saved_days(built)
      }
    }
  }

  // A save that fails may still have changed its file, so none follows it.
  claim before grants.Writable.save(_, _, _) { grants.Writable.save never failed _ }

  // A run saves over nothing of its own but the UNFINISHED summary.
  claim before grants.Writable.save(_, name, _) {
    every grants.Writable.save(_, earlier, saved) returned _ {
      earlier != name or (name == report.summary_name and report.is_unfinished_summary(saved))
    }
  }

  production = sheet.Production { travel: travel_table, clocks }
  contents = folder.read_all(sheets, production)
  found = ledger.build(contents, production, required_turnaround)

  reports.make_folders(".")
  reports.save(report.summary_name, report.unfinished_summary_text())
  for at, day in found.days {
    invariant every grants.Writable.save(_, name, saved) returned _ {
      (name == report.summary_name and report.is_unfinished_summary(saved))
        or any i in 0..at { name == report.day_name(found.days[i].date) }
    }

    reports.save(report.day_name(day.date), report.day_text(day, found.unreadable))
  }

  reports.save(report.summary_name, report.summary_text(found, reports.readable.list_names(".")))
  found
}
