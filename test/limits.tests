// The limits that README.md and NOTES.md give: mistakes that a run can't tell, and what comes of
// them.

import io
import system { FakeDisk }
import ./office {
  add_sheet, ann, base_only, bo, report, rows_of, run, run_with, saved_table, set_sheet, set_week,
  summary,
}

with Fs, Disk, FileInfo, FileControl = FakeDisk.new()

test "two spellings that the lookup knows are two people, which hides a forced call" {
  set_week([ann, bo, "Cyrus,7:00,23:00,Stage 4"])
  _ = run(base_only)
  expect rows_of("Cyrus", 2) + rows_of("Cy", 3) == ["first call,,,", "ok,,2160,"]
  expect summary() == [1, 2, 3, 4, 5].map(day => "turnaround-2027-03-0{day}.csv,written,3,0,0,0,")
}

test "a shift of over 24 hours is read a day short if its wrap is written by the clock" {
  set_week([ann, bo, "Cy,7:00 AM,8:00 AM,Stage 4"])
  set_sheet(3, [ann, bo, "Cy,2:00 PM,7:00 PM,Stage 4"])
  _ = run(base_only)
  expect rows_of("Cy", 3) == ["ok,,1800,"]

  set_sheet(2, [ann, bo, "Cy,7:00,32:00,Stage 4"])
  _ = run(base_only)
  expect rows_of("Cy", 3) == ["FORCED,240,360,"]
  expect report(3)[2][6] == "2027-03-03 08:00"
}

test "a sheet with the wrong year in its name is taken at its word, which hides a forced call" {
  set_week()
  io.rename("sheets/2027-03-02.csv", "sheets/2026-03-02.csv")
  _ = run(base_only)
  expect saved_table("turnaround-2026-03-02.csv").map(row => row[1])
    == ["first call", "first call", "first call"]
  expect summary()[0] == "turnaround-2026-03-02.csv,written,3,0,0,0,"
  expect [1, 3, 4, 5].flat_map(day => report(day)).map(row => row[1]) == List.filled(12, Text("ok"))
  expect rows_of("Cy", 1) + rows_of("Cy", 3) == ["ok,,523200,", "ok,,2160,"]
}

test "a revised sheet beside its original makes a moved call count twice" {
  set_week()
  add_sheet("2027-03-04 revised.csv", [ann, "Bo,7:30,19:00,Stage 4"])
  _ = run(base_only)
  expect report(4).map(row => "{row[..4].join(",")},{row[9]}") == [
    "Ann,ok,,720,2027-03-04 revised.csv",
    "Ann,REPEAT,,,2027-03-04.csv",
    "Bo,ok,,720,2027-03-04.csv",
    "Cy,ok,,720,2027-03-04.csv",
    "Bo,FORCED,600,0,2027-03-04 revised.csv",
  ]
  expect summary()[3] == "turnaround-2027-03-04.csv,written,5,1,0,1,"
}

test "two stray quotes in an ignored column swallow the lines between them" {
  set_week()
  lines = "{ann},\"\nBo,7:00,23:00,Stage 4,\"\n"
  Fs.write_file("sheets/2027-03-02.csv", "person,call,wrap,location,notes\n{lines}")
  expect run().bad_lines == []
  expect rows_of("Bo", 3) == ["ok,,2160,"]
}

test "a call that's due 0 is passed during another shift, though a correction could repeat it" {
  set_sheet(2, ["Bo,3:00,26:00,Stage 4", "Bo,7:00,9:00,Stage 4"])
  (wrap, verdicts) = each(("TBD", "BAD LINE UNCHECKED ok"), ("33:00", "FORCED first call REPEAT"))
  set_sheet(1, ["Bo,31:00,{wrap},Stage 4"])
  _ = run_with((_, when) => if when.day == 1 { 600 } else { 0 }, base_only)
  expect (report(1) + report(2)).map(row => row[1]).join(" ") == verdicts
}
