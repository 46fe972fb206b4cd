import sim
import system { FakeDisk }
import tasks

with Fs, Disk, FileInfo, FileControl = FakeDisk.new()

test "a cylinder keeps the first refrigerant that it's assigned" {
  prepare("shop")
  expect look_up("shop", "C1").assigned is none
  expect assign("shop", "C1", :r22).assigned == :r22
  expect assign("shop", "C2", :r410a).assigned == :r410a
  expect assign("shop", "C1", :r410a).assigned == :r22
  expect look_up("shop", "C1").assigned == :r22
}

test "a damaged register is refused, and left as it is" {
  damaged = each(
    "",
    `{}`,
    `{"cylinders":{"C1":"r22"`,
    `{"cylinders":{"c1":"r22"}}`,
    `{"cylinders":{"C1":"r999"}}`,
    `{"cylinders":{"C1":"r22","C1":"r410a"}}`,
    `{"cylinders":{},"flags":{"C1":"R-22"}}`,
  )
  Fs.write_file("shop/cylinders.json", damaged)
  expect prepare("shop") fails Unusable { file: :register, .. }
  expect assign("shop", "C1", :r410a) fails Unusable { file: :register, .. }
  expect flag("shop", "C1", "R-22") fails Unusable { file: :register, .. }
  expect io.read_text("shop/cylinders.json") == damaged
}

test "a register that can't be read isn't taken for an empty one" {
  io.make_folders("shop/cylinders.json")
  expect prepare("shop") fails Unusable { file: :register, .. }
  expect look_up("shop", "C1") fails Unusable { file: :register, .. }
}

test "any cylinder's refrigerant is read back, and kept" (id: CylinderId, other: Refrigerant) {
  first = each(Refrigerant.all)
  prepare("shop")
  expect assign("shop", id, first).assigned == first
  expect assign("shop", id, other).assigned == first
  expect look_up("shop", id).assigned == first
}

test "ids that JSON has to escape stay apart" {
  prepare("shop")
  wanted: [(CylinderId, Refrigerant)] = [(`C"1`, :r22), (`C\"1`, :r32), (`C\1`, :r11), ("C1", :r12)]
  for (id, refrigerant) in wanted { _ = assign("shop", id, refrigerant) }
  for (id, refrigerant) in wanted { expect look_up("shop", id).assigned == refrigerant }
}

test "jobs that assign cylinders at once agree, and lose nothing" {
  prepare("shop")
  wanted: [(CylinderId, Refrigerant)] = [("C1", :r22), ("C1", :r410a), ("C2", :r32)]
  answers =
    simulate(only: [], () => tasks.map(wanted, ((id, kind)) => assign("shop", id, kind).assigned))
  expect answers[0] == answers[1]
  expect look_up("shop", "C1").assigned == answers[0]
  expect look_up("shop", "C2").assigned == :r32
}

test "no failing disk, crash or power cut loses an assignment that was confirmed" {
  prepare("shop")
  _ = assign("shop", "C1", :r22)
  is_confirmed = simulate(() => sim.with_crashes(() => { assign("shop", "C2", :r410a) succeeds }))

  Disk.restart(Sim.below(9))
  expect look_up("shop", "C1").assigned == :r22
  expect if is_confirmed { look_up("shop", "C2").assigned == :r410a }
}

test "a register from before flags were saved still opens" {
  Fs.write_file("shop/cylinders.json", `{"cylinders":{"C1":"r22"}}`)
  flag("shop", "C2", "R-448A")
  expect look_up("shop", "C1") == Entry { assigned: :r22 }
}

test "every flag is kept, and a cylinder that's flagged for another isn't assigned" (name: Text) {
  prepare("shop")
  for holds in ["R-22", "R-22", "?{name}"] { flag("shop", "C1", holds) }
  expect assign("shop", "C1", each(:r22, :r32)) == Entry { flags: ["R-22", "?{name}"] }
}

test "jobs that flag and assign at once lose nothing" {
  prepare("shop")
  _ = simulate(
    only: [],
    () => tasks.all(
      () => flag("shop", "C1", "R-22"),
      () => flag("shop", "C1", "R-32"),
      () => assign("shop", "C2", :r32),
    ),
  )
  expect look_up("shop", "C1").flags.sorted() == ["R-22", "R-32"]
  expect look_up("shop", "C2").assigned == :r32
}

test "no failing disk, crash or power cut loses a flag that was saved" {
  prepare("shop")
  flag("shop", "C1", "R-22")
  is_saved = simulate(() => sim.with_crashes(() => { flag("shop", "C1", "R-32") succeeds }))

  Disk.restart(Sim.below(9))
  expect look_up("shop", "C1").flags.has("R-22")
  expect if is_saved { look_up("shop", "C1").flags.has("R-32") }
}
