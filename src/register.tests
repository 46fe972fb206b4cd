import sim
import system { FakeDisk }
import tasks

with Fs, Disk, FileInfo, FileControl = FakeDisk.new()

test "a cylinder keeps the first refrigerant that it's assigned" {
  prepare("shop")
  expect look_up("shop", "C1") is none
  expect assign("shop", "C1", :r22) == :r22
  expect assign("shop", "C2", :r410a) == :r410a
  expect assign("shop", "C1", :r410a) == :r22
  expect look_up("shop", "C1") == :r22
}

test "a damaged register is refused, and left as it is" {
  damaged = each(
    "",
    `{}`,
    `{"cylinders":{"C1":"r22"`,
    `{"cylinders":{"c1":"r22"}}`,
    `{"cylinders":{"C1":"r999"}}`,
    `{"cylinders":{"C1":"r22","C1":"r410a"}}`,
  )
  Fs.write_file("shop/cylinders.json", damaged)
  expect prepare("shop") fails Unusable { .. }
  expect assign("shop", "C1", :r410a) fails Unusable { .. }
  expect io.read_text("shop/cylinders.json") == damaged
}

test "a register that can't be read isn't taken for an empty one" {
  io.make_folders("shop/cylinders.json")
  expect prepare("shop") fails Unusable { .. }
  expect look_up("shop", "C1") fails Unusable { .. }
}

test "any cylinder's refrigerant is read back, and kept" (id: CylinderId, other: Refrigerant) {
  first = each(Refrigerant.all)
  prepare("shop")
  expect assign("shop", id, first) == first
  expect assign("shop", id, other) == first
  expect look_up("shop", id) == first
}

test "ids that JSON has to escape stay apart" {
  prepare("shop")
  wanted: [(CylinderId, Refrigerant)] = [(`C"1`, :r22), (`C\"1`, :r32), (`C\1`, :r11), ("C1", :r12)]
  for (id, refrigerant) in wanted { _ = assign("shop", id, refrigerant) }
  for (id, refrigerant) in wanted { expect look_up("shop", id) == refrigerant }
}

test "jobs that assign cylinders at once agree, and lose nothing" {
  prepare("shop")
  wanted: [(CylinderId, Refrigerant)] = [("C1", :r22), ("C1", :r410a), ("C2", :r32)]
  answers = simulate(only: [], () => tasks.map(wanted, ((id, kind)) => assign("shop", id, kind)))
  expect answers[0] == answers[1]
  expect look_up("shop", "C1") == answers[0]
  expect look_up("shop", "C2") == :r32
}

test "no failing disk, crash or power cut loses an assignment that was confirmed" {
  prepare("shop")
  _ = assign("shop", "C1", :r22)
  is_confirmed = simulate(() => sim.with_crashes(() => { assign("shop", "C2", :r410a) succeeds }))

  Disk.restart(Sim.below(9))
  expect look_up("shop", "C1") == :r22
  expect if is_confirmed { look_up("shop", "C2") == :r410a }
}
