// A payroll program in miniature. Give it a folder of call sheets, and a folder for the reports.

import forcedcalls { Minutes, TravelTable }
import grants
import tzdata

// A real program would look these up by each person's union and role.
fn required_turnaround(person: Str) -> Minutes? {
  match person.lower_ascii() {
    "ann lee" => 12 * 60
    "bo diaz" | "cy park" => 10 * 60
    else => none
  }
}

fn main() -> u8 {
  [sheets, reports] = Env.args() else {
    Log.line("usage: demo SHEETS_FOLDER REPORT_FOLDER")
    return 2
  }

  ledger = forcedcalls.write_reports(
    grants.readable("{sheets}"),
    grants.writable("{reports}"),
    TravelTable([("Stage 4", 0), ("Vasquez Rocks", 45)]),
    tzdata.load("America/Los_Angeles") else panic("that's a time zone"),
    (person, _date) => required_turnaround(person),
  )

  for sheet in ledger.unreadable { Console.print("{sheet.name} is unreadable: {sheet.reason}") }
  for bad in ledger.bad_lines {
    whose = bad.person else "anybody"
    Console.print("{bad.sheet} has a bad line for {whose}: {bad.reason}")
  }

  for day in ledger.days {
    for call in day.turnarounds {
      match call.verdict() {
        :forced(short) => Console.print("{day.date} {call.shift.person}: {short} minutes short")
        :unchecked => Console.print("{day.date} {call.shift.person}: couldn't be checked")
        :rested | :first_call | :repeat => {}
      }
    }
  }

  0
}
