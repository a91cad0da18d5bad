// These tests run the real main on a fake terminal. Time is simulated, so waiting takes no time.
import sockets { FakeSignals }
import system { FakeDisk, FakeEnv, FakeLog, FakeStdin, FakeStdout }
import unix { FakeTerminal }
import extra/tui
import ./fixtures { csv_row, schedule_of }
import ./keys { ctrl_c, ctrl_q }

const winter_row = csv_row(station: "Winter Radio")
const summer_row = csv_row(15_400, "A27", "Summer Radio")
const bad_row = csv_row(site: "")

fn file_of(rows: [Text]) -> List<u8> { schedule_of(rows).into_bytes() }

fn disk_with_schedules() -> FakeDisk {
  var disk = FakeDisk.new()
  disk.files["b26.csv"] = file_of([winter_row])
  disk.files["a27.csv"] = file_of([summer_row])
  disk
}

with Env = FakeEnv { vars: Map(), arguments: ["b26.csv", "a27.csv"] },
  Fs, Disk = disk_with_schedules(),
  Log = FakeLog.new(),
  Signals = FakeSignals.new(),
  Stdin = FakeStdin { input: [], stays_open: true },
  Stdout, Console = FakeStdout.new(),
  Terminal = FakeTerminal.new()

// Returns the last screen that the program drew, before it gave the terminal back.
fn last_screen() -> Text {
  var pane = tui.Pane.new(80, 24, 0)
  _ = pane.push(Stdout.out.cut_bytes("\x1b[?1049l").0)
  pane.frame(0).text()
}

test "every schedule is shown, Ctrl-Q quits, and the terminal is put back" {
  // If the key were lost, the program would rightly keep running.
  run_as_written()
  Stdin.after(1s, ctrl_q)
  expect main() == 0 and Terminal.mode is :normal
  expect last_screen().contains("Winter Radio") and last_screen().contains("Summer Radio")
}

test "rows that repeat each other count once, in one file or several" {
  run_as_written()
  Fs.files["a27.csv"] = file_of([winter_row, summer_row, summer_row])
  Stdin.after(1s, ctrl_q)
  expect main() == 0 and last_screen().contains("2 of 2 transmissions")
}

test "a bad row is reported wherever it's repeated" {
  run_as_written()
  Fs.files["b26.csv"] = file_of([bad_row, bad_row])
  Env.arguments = ["b26.csv", "b26.csv"]
  expect main() == 1
  expect Log.lines == [2, 3, 2, 3].map(line => "b26.csv:{line}: site is empty")
}

test "one bad schedule stops it, wherever it comes among good ones" {
  run_as_written()
  file = each("b26.csv", "a27.csv")
  Fs.files[file] = file_of([winter_row, bad_row])
  expect main() == 1 and Stdout.out.is_empty() and Log.lines == ["{file}:3: site is empty"]
}

test "it names the line that has ditto marks, and doesn't start" {
  run_as_written()
  first = "9410,1800,1900,daily,B26,Radio Meridian,News,English,Woofferton,52.3N 2.7W,170"
  (second, third, reason) = each(
    (`",",French,"`, `",",Hausa,"`, "a quote isn't closed until a later row"),
    (`A,",","`, `A,",","`, "a quote isn't closed until a later row"),
    (`",News,French,X`, `A,"The ""Big"" Show",Hausa,X`, "a quote isn't closed until a later row"),
    (`"""",News,"""",X`, "A,News,Hausa,X", "station is only a ditto mark"),
    ("A,News,French,\u{3003}", "A,News,Hausa,X", "site is only a ditto mark"),
  )

  Fs.files["b26.csv"] = file_of([
    first,
    "9420,1900,2000,daily,B26,{second},52.3N 2.7W,170",
    "9430,2000,2100,daily,B26,{third},52.3N 2.7W,170",
  ])
  Stdin.after(1s, ctrl_q)
  expect main() == 1 and Stdout.out.is_empty() and Log.lines == ["b26.csv:3: {reason}"]
}

fn run_as(names: [Str]) -> u8 {
  run_as_written()
  Env.arguments = names.flat_map(name => ["--ours", "{name}"]) + ["b26.csv", "a27.csv"]
  Stdin.after(1s, ctrl_q)
  main()
}

test "our name is found in any schedule, in upper or lower case" {
  expect run_as([each("Summer Radio", "summer RADIO")]) == 0
  expect last_screen().contains("100 15400") and last_screen().contains("85  9410")
}

test "every name that's given is ours, and one may be repeated" {
  expect run_as(["Summer Radio", "winter radio", "Summer Radio"]) == 0
  expect last_screen().contains("100 15400") and last_screen().contains("100  9410")
}

test "a name is ours however each schedule spells it" {
  Fs.files["b26.csv"] = file_of([csv_row(station: "RÁDIO SOL")])
  Fs.files["a27.csv"] = file_of([csv_row(15_400, "A27", "Rádio Sol")])
  expect run_as([each("Rádio Sol", "ra\u{301}dio sol")]) == 0
  expect last_screen().contains("100 15400") and last_screen().contains("100  9410")
}

// Returns the stations' scores, in the order that they're given.
fn scores_as(ours: Str, stations: [Str]) -> Text {
  Fs.files["b26.csv"] =
    file_of(List.filled_by(stations.size, at => csv_row(9410 + at * 5, station: stations[at])))
  expect run_as([ours]) == 0
  screen = last_screen()
  List
    .filled_by(
      stations.size,
      at => "{screen.cut_text("  {9410 + at * 5} 2330").0.last_bytes(3).trim()}",
    )
    .join(" ")
}

test scores_as {
  "Türkiye'nin Sesi", ["Türkiye'nin Sesi", "TÜRKİYE'NİN SESİ", "Turkiye'nin Sesi"] => "100 100 85"
  "istanbul radyosu", ["İstanbul Radyosu"]                                         => "100"
  "Radio A", ["Radio A", "Radio  A", "Radio\u{a0}A", "RadioA"]                     => "100 100 100 85"
}

test "it doesn't start with part of a name" {
  expect run_as(["Winter"]) == 1 and Stdout.out.is_empty()
  expect Log.lines == ["shortwave: no loaded schedule has the station Winter"]
}

test "each name that's in no schedule is printed, though another is found" {
  expect run_as(["Winter", "Wínter Radio", "", "Winter Radio"]) == 1 and Stdout.out.is_empty()
  expect Log.lines == ["Winter", `"Wínter Radio"`, `""`].map(
    name => "shortwave: no loaded schedule has the station {name}"
  )
}

test "our name isn't checked while a schedule has a bad row" {
  run_as_written()
  Fs.files["x.csv"] = file_of(["9410,1200,1300,daily,B26,A,News,English,,25N 121E,ND"])
  Env.arguments = ["--ours", "Nobody", "x.csv"]
  expect main() == 1 and Stdout.out.is_empty() and Log.lines == ["x.csv:2: site is empty"]
}

test "Ctrl-C isn't a success" {
  run_as_written()
  Stdin.after(1s, ctrl_c)
  expect main() == 130
}

test "the terminal is put back after SIGTERM" {
  run_as_written()  // If the signal were lost, the program would rightly keep running.
  Signals.after(1s, :term)
  _ = main()
  expect Terminal.mode is :normal and Signals.exit_signal == :term
}

test "it says so if there's no terminal" {
  run_as_written()
  Terminal.attached = false
  expect main() == 1 and Log.lines.any(line => line.contains("can't use the terminal"))
}

test "it doesn't start with a bad schedule, and says what's wrong with each file" {
  run_as_written()
  _ = Fs.files.swap_remove("b26.csv")
  Fs.files["a27.csv"] = file_of([bad_row])
  expect main() == 1 and Stdout.out.is_empty()
  expect Log.lines == [`shortwave: "b26.csv": no such file or folder`, "a27.csv:2: site is empty"]
}

test "it needs a schedule" {
  Env.arguments = []
  expect main() == 2
}
