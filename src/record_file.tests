import sim
import system { FakeDisk }
import tasks
import ./routes { Route }
import ./tip { Cents }

with Fs, Disk, FileInfo, FileControl = FakeDisk.new()

fn can_sync(path: Path, edit records: Records) -> Bool {
  sync(path, edit records) catch _ { return false }
  true
}

// Each call is a game of its own.
fn save_tip(route: Route, tip: Cents) -> Bool {
  var records = Records.new()
  records.note_tip(route, tip)
  can_sync("records", edit records)
}

fn reopened() -> Records {
  var records = Records.new()
  _ = can_sync("records", edit records)
  records
}

// Later versions have to go on reading this.
const sample = `{"best_tips":[["morning",648]],"best_totals":[[42,2300],[7,0]],"won_shifts":[42]}`

test "every kind of record is saved, and read back" {
  var records = Records.new()
  records.note_tip(:morning, 648)
  records.note_shift(42, 2300, is_won: true)
  records.note_shift(7, 0, is_won: false)
  expect can_sync("records", edit records)
  expect Fs.files["records"] == sample.bytes and reopened() == records
}

test "a missing file means no records yet, and isn't made until there's one" {
  var records = Records.new()
  expect can_sync("records", edit records) and records == Records.new()
  expect Fs.files.is_empty()
}

test "a file that isn't understood is left as it is" {
  contents = each(
    "hello",
    "",
    "\{}",
    sample.first_bytes(40),
    sample.replace("648", "-1"),
    sample.replace("[42]", "[10000]"),
    sample.replace("morning", "noon"),
    sample.replace("[7,0]", "[42,0]"),
    sample.replace("[42]", `[42],"medals":[]`),
  )

  Fs.files["records"] = copy contents.bytes
  expect not save_tip(:night, 100)
  expect Fs.files["records"] == contents.bytes and reopened() == Records.new()
}

test "a file that can't be read, or is in a missing folder, is reported before there's a record" {
  Fs.files["records"] = copy sample.bytes
  Fs.denied = ["records"]
  var records = Records.new()
  expect not can_sync("records", edit records) and not can_sync("nowhere/records", edit records)
}

test "a read-only file or folder is reported before there's a record, and its records still show" {
  Fs.files["saves/records"] = copy sample.bytes
  if each(true, false) {
    file_details.chmod("saves/records", 0o444)
  } else {
    file_details.chmod("saves", 0o555)
  }

  var records = Records.new()
  expect not can_sync("saves/records", edit records) and records.best_tip(:morning) == 648
  records.note_tip(:morning, 700)
  expect not can_sync("saves/records", edit records) and Fs.files["saves/records"] == sample.bytes
}

test "a full disk leaves the file as it was, and what couldn't be saved goes in the next time" {
  Fs.files["records"] = copy sample.bytes
  Fs.free_bytes = 0
  var records = Records.new()
  records.note_tip(:night, 100)
  expect not can_sync("records", edit records) and Fs.files["records"] == sample.bytes
  expect records.best_tip(:morning) == 648 and records.best_tip(:night) == 100

  Fs.free_bytes = 1_000_000
  expect can_sync("records", edit records) and reopened() == records
}

type Few = Int where 1 <= it <= 3
type Result = tip(Route, u8) | total(Few, u8, Bool)
type Results = List<(Bool, Result)> where it.size <= 12

test "whatever two games earn, the file has the best of each record" (results: Results) {
  var games = [Records.new(), Records.new()]
  for (is_first, earned) in results {
    edit game = games[if is_first { 0 } else { 1 }]
    match earned {
      :tip(route, cents) => game.note_tip(route, cents)
      :total(number, cents, is_won) => game.note_shift(number, cents, is_won)
    }

    expect can_sync("records", edit game)
  }

  (saved, all) = (reopened(), results.map(each => each.1))
  for route in Route.all {
    tips = all.map(each => if each is :tip(at, cents) and at == route { Int(cents) } else { 0 })
    expect saved.best_tip(route) == (tips.max() else 0)
  }

  for number in 1..=3 {
    totals = all.filter_map(each => if each is :total(at, cents, _) and at == number {
      some(Int(cents))
    } else {
      none
    })

    expect saved.best_total(number) == totals.max()
  }

  wins = all.filter_map(each => if each is :total(number, _, true) { some(number) } else { none })
  expect saved.shifts_won() == Set.of(wins).size
}

test "games that save at the same time keep each other's records" {
  saves = simulate(only: [], () => tasks.map(Route.all, route => save_tip(route, 100 + Int(route))))
  for route in Route.all {
    expect saves[Int(route)] and reopened().best_tip(route) == 100 + Int(route)
  }
}

test "a failing disk, a kill or a power cut never loses or lowers a record" {
  expect save_tip(:morning, 648) and save_tip(:sunset, 300)
  was_saved = simulate(() => sim.with_crashes(() => {
    _ = save_tip(:morning, 540)
    save_tip(:sunset, 390)
  }))

  Disk.restart(Sim.below(9))
  saved = reopened()
  expect saved.best_tip(:morning) == 648
  expect saved.best_tip(:sunset) == 390 or (saved.best_tip(:sunset) == 300 and not was_saved)
}

test "a power cut at any step of a save leaves the old records or the new" {
  expect save_tip(:morning, 540)
  Disk.power_loss_after = each(0..12)
  was_saved = save_tip(:morning, 648)
  Disk.restart(each(0..10))
  best = reopened().best_tip(:morning)
  expect best == 648 or (best == 540 and not was_saved)
}
