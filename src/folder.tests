import file_details
import system { FakeDisk }
import tasks
import ./samples { date, los_angeles }
import ./travel { TravelTable }

with Fs, Disk, FileInfo, FileControl = FakeDisk.new()

const good_sheet = "person,call,wrap,location\nAnn,7:00,19:00,Stage\n"

fn read_folder(path: Path) -> Contents {
  travel = TravelTable([("Stage", 0)])
  read_all(grants.readable(path), Production { travel, clocks: los_angeles() })
}

test "every file that may be a sheet is either read, or named with the reason" {
  for name in [
    ".DS_Store",
    "._2027-03-01 B.CSV",
    ".~lock.2027-03-01 B.CSV#",
    "2027-03-01 B.CSV",
    "2027-03-01 B.pdf",
    "2027-03-02.pdf",
    "Thumbs.db",
    "monday.csv",
    "week 2/2027-03-08.csv",
  ] {
    Fs.write_file("sheets/{name}", good_sheet)
  }

  Fs.write_file("sheets/2027-03-03.csv", "person,call,wrap,location\n\"Ann,7:00,19:00,Stage\n")
  Fs.write_file("sheets/2027-03-04.csv", [0xff, 0xfe])
  Fs.write_file("sheets/2027-03-05.csv/inside", good_sheet)

  contents = read_folder("sheets")
  expect contents.sheets.map(found => found.name) == ["2027-03-01 B.CSV"]
  expect contents.unreadable.map(found => (found.name, found.date, found.reason)) == [
    ("2027-03-02.pdf", date("2027-03-02"), "no .csv file has its name, so export it or move it"),
    ("2027-03-03.csv", date("2027-03-03"), "a quote isn't closed, on line 2"),
    ("2027-03-04.csv", date("2027-03-04"), "it isn't UTF-8 text"),
    ("2027-03-05.csv", date("2027-03-05"), "it's a folder"),
    ("monday.csv", none, "its name doesn't begin with a date such as 2027-03-01"),
    ("week 2", none, "it's a folder"),
  ]
}

// What becomes of one more file, beside the sheet for 1 March.
fn fate_of(path: Str) -> Str {
  io.remove_tree("sheets")
  Fs.write_file("sheets/2027-03-01.csv", good_sheet)
  Fs.write_file("sheets/{path}", good_sheet)
  contents = read_folder("sheets")
  match (contents.sheets.size, contents.unreadable.size) {
    (1, 0) => "passed over"
    (1, 1) => "unreadable"
    (2, 0) => "read"
    else => panic("the first sheet is read, and no file is taken twice")
  }
}

test fate_of {
  "2027-03-01 B.cSv"            => "read"
  "2027-03-01.pdf.csv"          => "read"
  "2027-03-01"                  => "passed over"
  "2027-03-01.csv copy.txt"     => "passed over"
  "2027-03-01.csv~"             => "passed over"
  "2027-03-01.csv.icloud"       => "passed over"
  "2027-03-01.csv.bak"          => "passed over"
  ".2027-03-01.csv.swp"         => "passed over"
  ".2027-03-01.pdf.icloud"      => "passed over"
  "~$2027-03-02.xlsx"           => "passed over"
  "2027-02-29.pdf"              => "passed over"
  "csv"                         => "passed over"
  ".git/config"                 => "passed over"
  "~$2027-03-01.csv"            => "unreadable"
  "crew list.CSV"               => "unreadable"
  ".2027-03-01.csv"             => "unreadable"
  ".2027-03-01 B.CSV.icloud"    => "unreadable"
  "2027-03-01 for the crew.pdf" => "unreadable"
  "2027-03-01 .xlsx"            => "unreadable"
  "2027-03-01 B"                => "unreadable"
  "2027-03-01.xlsx.bak"         => "unreadable"
  ".2027-03-01 B.xlsx"          => "unreadable"
  "2027-03-02.csv.icloud"       => "unreadable"
  "2027-03-02.xlsx"             => "unreadable"
  ".2027-03-02.xlsx.icloud"     => "unreadable"
  "2027-03-01.pdf/inside"       => "unreadable"
  ".2027-03-01/inside"          => "unreadable"
}

type MarchDay = Int where 1 <= it <= 2

table Unit | label: Str {
  first    | ""
  second   | " second unit"
  dotted   | ".b"
  french   | " équipe"
}

table Format | ending: Str {
  sheet      | ".csv"
  workbook   | ".xlsx"
  backup     | ".csv.old.bak"
}

// A file that holds one unit's calls for one day.
data Paper {
  day: MarchDay,
  unit: Unit,
  format: Format,
  is_in_capitals: Bool,
  is_hidden: Bool,
  is_in_cloud: Bool,
}

fn Paper.name(self) -> Text {
  var name = "2027-03-0{@day}{@unit.label}{@format.ending}"
  if @is_hidden { name.insert(0, ".") }
  if @is_in_cloud { name.add(".icloud") }
  if @is_in_capitals { unicode.upper(name) } else { name }
}

// iCloud's stand-in for a sheet is always hidden.
fn Paper.is_exported(self) -> Bool { @format is :sheet and (@is_hidden or not @is_in_cloud) }

test "a unit's file is read or named, unless it's a copy of that unit's sheet for that day" (
  papers: List<Paper>,
) {
  io.make_folders("sheets")
  for paper in papers { Fs.write_file("sheets/{paper.name()}", good_sheet) }
  contents = read_folder("sheets")

  exported = papers.filter(paper => paper.is_exported())
  for paper in papers {
    is_read = paper.is_exported() and not paper.is_hidden
    is_copy = not paper.is_exported()
      and exported.any(other => other.day == paper.day and other.unit == paper.unit)
    expect contents.sheets.any(found => found.name == paper.name()) == is_read
    expect contents.unreadable.any(found => found.name == paper.name())
      == (not is_read and not is_copy)
  }
}

fn unreadable_names() -> List<Text> { read_folder("sheets").unreadable.map(found => found.name) }

test "a link is passed over only if it's known not to lead to a folder" {
  for path in ["sheets/notes.txt", "elsewhere/2027-03-01.csv"] { Fs.write_file(path, good_sheet) }
  io.make_folders("sheets/.empty")
  file_details.make_symlink("notes.txt", "sheets/to a file")
  file_details.make_symlink("nothing", "sheets/to nothing")
  file_details.make_symlink(".empty", "sheets/to a folder")
  file_details.make_symlink("../elsewhere", "sheets/to the outside")
  expect unreadable_names() == ["to a folder", "to the outside"]
}

const link_reason = "it's a link that leads out of the folder, or can't be followed"

table Obstacle           | reason: Str {
  subfolder              | "it's a folder"
  link_to_subfolder      | "it's a folder"
  link_to_outside_file   | link_reason
  link_to_outside_folder | link_reason
  link_to_loop           | link_reason
}

fn Obstacle.put_at(self, name: Str) {
  Fs.write_file("elsewhere/sheet.csv", good_sheet)
  io.make_folders("sheets/.empty")
  file_details.make_symlink(".loop", "sheets/.loop")
  match self {
    :subfolder => io.make_folders("sheets/{name}")
    :link_to_subfolder => file_details.make_symlink(".empty", "sheets/{name}")
    :link_to_outside_file => file_details.make_symlink("../elsewhere/sheet.csv", "sheets/{name}")
    :link_to_outside_folder => file_details.make_symlink("../elsewhere", "sheets/{name}")
    :link_to_loop => file_details.make_symlink(".loop", "sheets/{name}")
  }
}

test "a folder or a link gets the same reason whatever its name, since renaming it wouldn't help" {
  Fs.write_file("sheets/2027-03-01.csv", good_sheet)
  name = each("old", "2027-03-01", "2027-03-01 B", ".2027-03-02") + each("", ".pdf", ".CSV")
  obstacle = each(Obstacle.all)
  obstacle.put_at(name)
  expect read_folder("sheets").unreadable.map(found => (found.name, found.reason))
    == [(name, Text(obstacle.reason))]
}

test "a workbook isn't a copy of a subfolder that's named like its sheet" {
  for path in ["2027-03-01.csv/inside", "2027-03-01.xlsx"] {
    Fs.write_file("sheets/{path}", good_sheet)
  }

  expect unreadable_names() == ["2027-03-01.csv", "2027-03-01.xlsx"]
}

test "a link to a file in the folder is judged as that file would be" {
  Fs.write_file("sheets/notes.txt", "")
  for name in ["2027-03-01.csv", "2027-03-02.pdf"] {
    file_details.make_symlink("notes.txt", "sheets/{name}")
  }

  expect read_folder("sheets").unreadable.map(found => found.reason)
    == ["there is no person column", "no .csv file has its name, so export it or move it"]
}

test "a subfolder that can't be looked at isn't taken for a file" {
  Fs.write_file("sheets/old/2027-03-01.csv", good_sheet)
  Fs.denied.push("sheets/old")
  expect io.list_names("sheets/old") fails io.Error { reason: :denied, .. }
  expect read_folder("sheets").unreadable.map(found => (found.name, found.reason))
    == [("old", "it can't be told from a folder or a link")]
}

test "a subfolder that can't be listed is refused as a folder" {
  io.make_folders("sheets/2027-03-01")
  file_details.chmod("sheets/2027-03-01", 0)
  expect io.list_names("sheets/2027-03-01") fails io.Error { reason: :denied, .. }
  expect read_folder("sheets").unreadable.map(found => found.reason) == ["it's a folder"]
}

test "a file that can't be looked at isn't said to be a folder, or to have the wrong name" {
  Fs.write_file("sheets/2027-03-01.csv", good_sheet)
  (name, reason) = each(
    ("2027-03-01.pdf", "it can't be told from a folder or a link"),
    ("2027-03-02.pdf", "no .csv file has its name, so export it or move it"),
    ("2027-03-02.csv", "access is denied"),
  )

  Fs.write_file("sheets/{name}", good_sheet)
  Fs.denied.push("sheets/{name}")
  expect read_folder("sheets").unreadable.map(found => found.reason) == [Text(reason)]
}

test "a missing folder isn't taken for an empty one" {
  expect read_folder("nowhere") fails io.Error { reason: :missing, .. }
}

test "a read that's canceled isn't blamed on the sheet" {
  Fs.write_file("sheets/2027-03-01.csv", good_sheet)
  travel = TravelTable([("Stage", 0)])
  production = Production { travel, clocks: los_angeles() }
  expect tasks.limit_waits(
    0s,
    () => read_sheet(grants.readable("sheets"), "2027-03-01.csv", date("2027-03-01"), production),
  ) fails io.Error { reason: :canceled, .. }
}

test "a look that's canceled isn't blamed on the file" {
  Fs.write_file("sheets/Thumbs.db", "")
  expect tasks.limit_waits(
    0s,
    () => kind_of(grants.readable("sheets"), "Thumbs.db"),
  ) fails io.Error { reason: :canceled, .. }
}
