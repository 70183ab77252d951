// Says what a folder's names mean and what was seen of each, for the claims about reading it.

part of folder

pub spec fn accounts_for(contents: Contents, name: Str) -> Bool {
  (any found in contents.sheets { found.name == name })
    or any found in contents.unreadable { found.name == name }
}

spec fn times_taken(contents: Contents, name: Str) -> Int {
  contents.sheets.count(found => found.name == name)
    + contents.unreadable.count(found => found.name == name)
}

// True if the sheet has the date in its file's name, and the lines that were read from that file.
spec fn was_read_from(found: Sheet, folder: grants.Readable, production: Production) -> Bool {
  sheet.date_in_name(found.name) == found.date
    and any grants.Readable.read_text(source, name, _) returned text {
      identical(source, folder)
        and name == found.name
        and sheet.has_lines_of(found, text, production)
    }
}

spec fn has_date(contents: Contents, date: time.Date) -> Bool {
  (any found in contents.sheets { found.date == date })
    or any found in contents.unreadable { found.date == date }
}

spec fn is_csv_name(name: Str) -> Bool {
  opaque
  name.lower_ascii().ends_with(".csv")
    or (name.starts_with(".") and name.lower_ascii().ends_with(".csv.icloud"))
}

// True if `plain` is the same as a CSV file's name up to its last dot, or begins with all of it.
spec fn is_named_after(plain: Str, original: Str) -> Bool {
  original == plain.cut_last('.').0 + ".csv" or plain.starts_with(original)
}

spec fn is_copy_of(name: Str, original: Str) -> Bool {
  is_csv_name(original)
    and date_of(name) is some(date)
    and date_of(original) == date
    and is_named_after(plain_name(name), plain_name(original))
}

// True if it's a CSV file's name, or has a date and is a copy of nothing that's surely a file.
spec fn is_sheet_name(name: Str, folder: grants.Readable, names: [Text]) -> Bool {
  is_csv_name(name)
    or (date_of(name) is not none and every original in names {
      if is_copy_of(name, original) { could_be_folder(folder, original) }
    })
}

spec fn was_no_folder(folder: grants.Readable, name: Str) -> Bool {
  any grants.Readable.list_names(source, path) failed error {
    identical(source, folder) and path == name and error.reason is :not_folder | :missing
  }
}

spec fn could_be_folder(folder: grants.Readable, name: Str) -> Bool {
  (any grants.Readable.list_names(source, path) returned _ {
    identical(source, folder) and path == name
  })
    or any grants.Readable.list_names(source, path) failed error {
      identical(source, folder) and path == name and error.reason is not :not_folder | :missing
    }
}

spec fn is_kind_of(kind: Kind, folder: grants.Readable, name: Str) -> Bool {
  (kind is :clutter) == is_clutter(name) and match kind {
    :clutter => true
    :file => was_no_folder(folder, name)
    :subfolder | :bad_link | :unknown => could_be_folder(folder, name)
  }
}
