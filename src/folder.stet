// Reads a folder of call sheets, and accounts for everything in it that may be one.

part folder_spec

import grants
import io
import time
import unicode
import ./sheet { BadSheet, Production, Sheet, UnreadableSheet }

pub data Contents { sheets: List<Sheet> = [], unreadable: List<UnreadableSheet> = [] }

// What a look at something in the folder shows it to be. A link that stays inside the folder counts
// as what it leads to.
type Kind =
  // It's hidden and isn't named for a day, so it's never looked at.
  | clutter
  | file
  | subfolder
  | bad_link
  // The look failed, so it could be a file, a subfolder or a link.
  | unknown

// What something's name says that it is.
type Naming =
  | sheet(time.Date)  // 2027-03-01.csv
  | hidden_sheet      // .2027-03-01.csv.icloud
  | undated_sheet     // monday.csv
  | unexported_sheet  // 2027-03-01.xlsx, on its own
  | sheet_copy        // 2027-03-01.xlsx, beside 2027-03-01.csv
  | other             // Thumbs.db

// What becomes of something in the folder. One that's refused is an unreadable sheet, and so is one
// that's to be read if `read_sheet` then fails.
type Outcome = read_as(time.Date) | refused(Str) | passed_over

table outcome(kind: Kind, naming: Naming) -> Outcome {
  :clutter          | _                     => :passed_over

  // These may hold sheets whatever they're called, so a new name wouldn't help.
  :subfolder        | _                     => :refused("it's a folder")
  :bad_link         | _                     => :refused("it's a link that leads out of the folder, or can't be followed")

  // Only what's known to be a file is passed over, since a folder may hold sheets.
  :file             | :sheet_copy or :other => :passed_over
  :unknown          | :sheet_copy or :other => :refused("it can't be told from a folder or a link")

  // Whatever has a sheet's name is either read or named, so nothing is lost by taking an unknown
  // thing for a file. If it can't be read, the system's reason, such as "access is denied", is more
  // use than ours.
  :file or :unknown | :sheet(date)          => :read_as(date)
  :file or :unknown | :hidden_sheet         => :refused("its name begins with a dot")
  :file or :unknown | :undated_sheet        =>
    :refused("its name doesn't begin with a date such as 2027-03-01")

  // It may be a second unit's sheet. Passing it over would give its people the day off.
  :file or :unknown | :unexported_sheet     =>
    :refused("no .csv file has its name, so export it or move it")
}

// Fails only if the folder can't be listed, or the task is canceled.
pub fn read_all(folder: grants.Readable, production: Production) -> Contents fails io.Error {
  // No CSV file or subfolder is passed over, unless it's hidden and isn't named for a day.
  claim if succeeds {
    any grants.Readable.list_names(source, path) returned names {
      identical(source, folder) and path == "." and every name in names {
        (name.starts_with(".") and sheet.date_in_name(name.trim_prefix(".")) is none)
          or accounts_for(result, name)
          or (not is_csv_name(name) and was_no_folder(folder, name))
      }
    }
  }

  // Nor is any file that's named for a day, unless it's a copy of a CSV file that isn't.
  claim if succeeds {
    any grants.Readable.list_names(source, path) returned names {
      identical(source, folder) and path == "." and every name in names {
        date_of(name) is none or accounts_for(result, name) or any original in names {
          is_copy_of(name, original) and accounts_for(result, original)
        }
      }
    }
  }

  // A day that anything is named for is never taken for a day off.
  claim if succeeds {
    any grants.Readable.list_names(source, path) returned names {
      identical(source, folder) and path == "." and every name in names {
        if sheet.date_in_name(name.trim_prefix(".")) is some(date) { has_date(result, date) }
      }
    }
  }

  // No file is taken twice, or as both a sheet and an unreadable one.
  claim if succeeds {
    any grants.Readable.list_names(source, path) returned names {
      identical(source, folder) and path == "." and every name: Text {
        times_taken(result, name) <= if is_clutter(name) { 0 } else { names.count_of(name) }
      }
    }
  }

  // Thumbs.db, or a copy beside its sheet, is only reported if it couldn't be told from a folder.
  claim if succeeds {
    any grants.Readable.list_names(source, path) returned names {
      identical(source, folder) and path == "." and every found in result.unreadable {
        is_sheet_name(found.name, folder, names) or could_be_folder(folder, found.name)
      }
    }
  }

  claim if succeeds {
    every found in result.sheets { is_csv_name(found.name) }
  }

  claim if succeeds {
    (every found in result.sheets { was_read_from(found, folder, production) })
      and every found in result.unreadable { found.date == date_of(found.name) }
  }

  var contents = Contents {}
  names = folder.list_names(".")
  kinds = names.map(name => kind_of(folder, name))
  originals = originals_in(names, kinds)
  prove every at, name in names { is_kind_of(kinds[at], folder, name) }
  prove every name in names {
    if is_csv_name(name) and date_of(name) is some(date) {
      originals.has((date, plain_name(name))) or could_be_folder(folder, name)
    }
  }

  for at, name in names {
    invariant every done in names[..at] {
      is_clutter(done)
        or accounts_for(contents, done)
        or (not is_csv_name(done)
          and was_no_folder(folder, done)
          and (date_of(done) is none or any original in names { is_copy_of(done, original) }))
    }

    invariant every found in contents.unreadable {
      found.date == date_of(found.name)
        and (is_sheet_name(found.name, folder, names) or could_be_folder(folder, found.name))
    }

    invariant every other: Text {
      times_taken(contents, other)
        <= if is_clutter(other) { 0 } else { names[..at].count_of(other) }
    }

    invariant every found in contents.sheets {
      is_csv_name(found.name) and was_read_from(found, folder, production)
    }

    match outcome(kinds[at], naming_of(name, originals)) {
      :passed_over => {}
      :refused(reason) => contents.add_unreadable(name, reason)
      :read_as(date) => {
        found = read_sheet(folder, name, date, production) catch BadSheet { reason } {
          contents.add_unreadable(name, reason)
          continue
        }

        contents.sheets.push(found)
      }
    }
  }

  prove every name in names {
    if date_of(name) is some(date) and accounts_for(contents, name) { has_date(contents, date) }
  }

  contents
}

fn Contents.add_unreadable(edit self, name: Str, reason: Str) {
  @unreadable.push(UnreadableSheet { name, date: date_of(name), reason })
}

fn read_sheet(folder: grants.Readable, name: Str, date: time.Date, production: Production) -> Sheet
    fails BadSheet | io.Error {
  proved require sheet.date_in_name(name) == date
  claim if succeeds {
    result.name == name and was_read_from(result, folder, production)
  }

  text = folder.read_text(name) catch error {
    if error.reason is :canceled { fail error }
    fail BadSheet { reason: error.unquoted().trim_prefix("{name}: ") }
  }

  sheet.parse(name, date, text, production)
}

// It looks by listing, since `stat` wouldn't follow a link to a folder. A file such as a lock may
// have gone since its name was listed.
fn kind_of(folder: grants.Readable, name: Str) -> Kind fails io.Error {
  claim if succeeds { is_kind_of(result, folder, name) }

  if is_clutter(name) { return :clutter }
  _ = folder.list_names(name) catch error {
    if error.reason is :canceled { fail error }
    return if error.reason is :not_folder | :missing { :file } else { unlisted_kind(folder, name) }
  }

  :subfolder
}

fn unlisted_kind(folder: grants.Readable, name: Str) -> Kind fails io.Error {
  claim if succeeds { result is not :file | :clutter }

  stat = folder.stat(name) catch error {
    if error.reason is :canceled { fail error }
    return :unknown
  }

  match stat?.kind {
    some(:folder) => :subfolder
    some(:link) => :bad_link
    else => :unknown
  }
}

fn naming_of(name: Str, originals: Originals) -> Naming {
  date = date_of(name) else return if is_csv(name) { :undated_sheet } else { :other }
  if is_csv(name) {
    return if name.starts_with(".") { :hidden_sheet } else { :sheet(date) }
  }

  if is_copy(date, plain_name(name), originals) { :sheet_copy } else { :unexported_sheet }
}

// The day that a file is named for, even if it's hidden.
fn date_of(name: Str) -> time.Date? { sheet.date_in_name(name.trim_prefix(".")) }

// Leaves out what doesn't matter in telling a copy: case, a leading dot and a final .icloud.
fn plain_name(name: Str) -> Text {
  unicode.fold_full(name.trim_prefix(".")).trim_suffix(".icloud")
}

// Hidden files, such as .DS_Store and a spreadsheet's lock, aren't sheets. But one that's named for
// a day may be all there is of that day's sheet, as .2027-03-01.csv.icloud is.
fn is_clutter(name: Str) -> Bool { name.starts_with(".") and date_of(name) is none }

// iCloud leaves .2027-03-01.csv.icloud in place of a sheet that it hasn't downloaded.
fn is_csv(name: Str) -> Bool {
  claim result == is_csv_name(name)

  lower = name.lower_ascii()
  lower.ends_with(".csv") or (name.starts_with(".") and lower.ends_with(".csv.icloud"))
}

// The plain names of each date's CSV files.
type Originals = Set<(time.Date, Text)>

// `kinds` has the kind of each name.
fn originals_in(names: [Text], kinds: [Kind]) -> Originals {
  require kinds.size == names.size
  claim every (date, plain) in result {
    any name in names {
      is_csv_name(name) and date_of(name) == date and plain_name(name) == plain
    }
  }

  claim every at, name in names {
    if is_csv_name(name) and date_of(name) is some(date) {
      result.has((date, plain_name(name))) or kinds[at] is :subfolder
    }
  }

  var originals = Originals()
  for at, name in names {
    if is_csv(name) and date_of(name) is some(date) and kinds[at] is not :subfolder {
      originals.add((date, plain_name(name)))
    }
  }

  originals
}

fn is_copy(date: time.Date, plain: Str, originals: Originals) -> Bool {
  claim result
    == any (day, original) in originals { day == date and is_named_after(plain, original) }

  if originals.has((date, plain.cut_last('.').0 + ".csv")) { return true }

  // Looking up each start of the name stays fast however many sheets a date has.
  for end in 0..plain.size + 1 {
    invariant every (day, original) in originals {
      if day == date and plain.starts_with(original) { original.size >= end }
    }

    prove every (_, original) in originals {
      if plain.starts_with(original) and original.size == end { plain.first_bytes(end) == original }
    } by {
      utf8_match(plain, original, 0)
    }

    if originals.has((date, plain.first_bytes(end))) { return true }
  }

  false
}
