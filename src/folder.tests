import system { FakeDisk }
import tasks
import ./samples { date, los_angeles }
import ./travel { TravelTable }

with Fs, Disk, FileInfo, FileControl = FakeDisk.new()

const good_sheet = "person,call,wrap,location\nAnn,7:00,19:00,Stage\n"

fn read_folder(path: Path) -> Contents {
  travel = TravelTable([("Stage", 0)])
  read_all(grants.readable(path), Production { travel, clocks: los_angeles() })
}

test "every file that isn't clutter is either read, or named with the reason" {
  for name in [
    ".DS_Store",
    "._2027-03-01 B.CSV",
    ".~lock.2027-03-01 B.CSV#",
    "2027-03-01 B.CSV",
    "2027-03-02.pdf",
    "monday.csv",
    "week 2/2027-03-08.csv",
  ] {
    Fs.write_file("sheets/{name}", good_sheet)
  }

  Fs.write_file("sheets/2027-03-03.csv", "person,call,wrap,location\n\"Ann,7:00,19:00,Stage\n")
  Fs.write_file("sheets/2027-03-04.csv", [0xff, 0xfe])
  Fs.write_file("sheets/2027-03-05.csv/inside", good_sheet)

  contents = read_folder("sheets")
  expect contents.sheets.map(found => found.name) == ["2027-03-01 B.CSV"]
  undated = "its name doesn't begin with a date such as 2027-03-01"
  expect contents.unreadable.map(found => (found.name, found.date, found.reason)) == [
    ("2027-03-02.pdf", date("2027-03-02"), "its name doesn't end with .csv"),
    ("2027-03-03.csv", date("2027-03-03"), "a quote isn't closed, on line 2"),
    ("2027-03-04.csv", date("2027-03-04"), "it isn't UTF-8 text"),
    ("2027-03-05.csv", date("2027-03-05"), "it's a folder"),
    ("monday.csv", none, undated),
    ("week 2", none, undated),
  ]
}

test "a missing folder isn't taken for an empty one" {
  expect read_folder("nowhere") fails io.Error { reason: :missing, .. }
}

test "a read that's canceled isn't blamed on the sheet" {
  Fs.write_file("sheets/2027-03-01.csv", good_sheet)
  travel = TravelTable([("Stage", 0)])
  production = Production { travel, clocks: los_angeles() }
  expect tasks.limit_waits(
    0s,
    () => read_sheet(grants.readable("sheets"), "2027-03-01.csv", production),
  ) fails io.Error { reason: :canceled, .. }
}
