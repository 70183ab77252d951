// Times 200 days of a crew of 500 on real folders, with wraps that are blank or can't be read.

import forcedcalls { TravelTable }
import grants
import io
import time
import tzdata

// `line_of` gets a day and a member of the crew, each counted from 0.
fn run_shoot(line_of: fn(Int, Int) -> Text) -> forcedcalls.Ledger {
  first_day = time.Date.parse("2027-04-01") else panic("that's a date")
  io.with_temp_folder(folder => {
    io.make_folders("{folder}/sheets")
    for day in 0..200 {
      var text = "person,call,wrap,location\n"
      for member in 0..500 { text.add("{line_of(day, member)}\n") }
      date = first_day.plus_days(day) else panic("that's in 2027")
      io.save("{folder}/sheets/{date}.csv", text, durable: false)
    }

    started = Clock.monotonic()
    ledger = forcedcalls.write_reports(
      grants.readable("{folder}/sheets"),
      grants.writable("{folder}/reports"),
      TravelTable([("Stage 4", 0), ("Ranch", 45)]),
      tzdata.load("America/Los_Angeles") else panic("that's a time zone"),
      (person, _) => if person.starts_with("Crew ") { 600 } else { none },
    )

    took = Clock.monotonic() - started
    Console.print("took {took}")
    if took >= 10s { panic("a run must take under 10 seconds") }
    ledger
  })
}

fn check(ledger: forcedcalls.Ledger, bad_lines: Int, unchecked: Int) {
  calls = ledger.days.flat_map(day => day.turnarounds.map(call => call.verdict()))
  found = (calls.size, ledger.bad_lines.size, calls.count(verdict => verdict is :unchecked))
  if found != (100_000 - bad_lines, bad_lines, unchecked) { panic("the counts are {found}") }
}

fn line(name: Str, member: Int, is_bad: Bool) -> Text {
  "{name} {member},7:00,{if is_bad { "TBD" } else { "19:00" }},Stage 4"
}

fn main() {
  // Every wrap is blank, so only the first day's calls are passed.
  check(run_shoot((_, member) => "Crew {member},7:00,,Stage 4"), bad_lines: 0, unchecked: 99_500)

  // Every other wrap is TBD: for the same people each day, and then for everyone in turn.
  check(run_shoot((_, member) => line("Crew", member, member % 2 == 0)), 50_000, 0)
  check(run_shoot((day, member) => line("Crew", member, (day + member) % 2 == 0)), 50_000, 49_750)

  // The bad lines could be anybody's.
  check(
    run_shoot(
      (_, member) => line(if member % 2 == 0 { "Nobody" } else { "Crew" }, member, member % 2 == 0)
    ),
    50_000,
    50_000,
  )
}
