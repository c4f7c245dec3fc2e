test "a copy that was turned down before there were choices has the same pin" {
  older = ShownBackup {
    id: "a",
    label: "Tape A",
    taken_on: Date { year: 2027, month: 1, day: 2 },
    erases_on: Date { year: 2027, month: 1, day: 9 },
    location: "",
    standing: :tried,
    reserved_by: none,
    outcome: some(:good),
    complaint: none,
    may: [],
  }

  offer = Offer { backup_id: "a", label: older.label, taken_on: older.taken_on, note: "In /tmp" }
  expect look_of(older, none) == "turned-down"
  expect look_of(older, Offer { ..offer, backup_id: "d" }) == "turned-down"
  expect look_of(older, offer) == "good"
}
