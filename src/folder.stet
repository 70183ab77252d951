// Reads a folder of call sheets, and accounts for every file in it.

import grants
import io
import ./sheet { BadSheet, Production, Sheet, UnreadableSheet }

pub data Contents { sheets: List<Sheet> = [], unreadable: List<UnreadableSheet> = [] }

pub spec fn accounts_for(contents: Contents, name: Str) -> Bool {
  (any found in contents.sheets { found.name == name })
    or any found in contents.unreadable { found.name == name }
}

// Fails only if the folder can't be listed, or the task is canceled.
pub fn read_all(folder: grants.Readable, production: Production) -> Contents fails io.Error {
  claim if succeeds {
    any grants.Readable.list_names(_, _) returned names {
      every name in names { name.starts_with(".") or accounts_for(result, name) }
    }
  }

  var contents = Contents {}
  names = folder.list_names(".")
  for at, name in names {
    invariant every done in names[..at] { done.starts_with(".") or accounts_for(contents, done) }

    // Hidden files, such as .DS_Store and a spreadsheet's lock, aren't sheets.
    if name.starts_with(".") { continue }
    found = read_sheet(folder, name, production) catch BadSheet { reason } {
      contents.unreadable.push(UnreadableSheet { name, date: sheet.date_in_name(name), reason })
      continue
    }

    contents.sheets.push(found)
  }

  contents
}

fn read_sheet(folder: grants.Readable, name: Str, production: Production) -> Sheet {
  claim if succeeds { result.name == name }

  date = sheet.date_in_name(name)
    else fail BadSheet { reason: "its name doesn't begin with a date such as 2027-03-01" }
  if not name.lower_ascii().ends_with(".csv") {
    fail BadSheet { reason: "its name doesn't end with .csv" }
  }

  text = folder.read_text(name) catch error {
    if error.reason is :canceled { fail error }
    fail BadSheet { reason: error.unquoted().trim_prefix("{name}: ") }
  }

  sheet.parse(name, date, text, production)
}
