// A slip that was in both `as_saved` and `as_load` would get past the store's rules, so this spells
// out what's saved.
test "a load is saved in the form that it always was, and is read back from that" {
  forms: List<(Happening, Text?)> = [
    (:loaded(from: "A01", plate: "T1"), none),
    (:loaded_on_order(from: "A01", plate: "T1", order_id: "bk1"), "bk1"),
  ]

  for (saved, order_id) in forms {
    load = TruckLoad { from: "A01", plate: "T1", order_id }
    expect load.as_saved() == saved and saved.as_load() == load
  }
}

test "nothing else is read as a load" (happening: Happening) {
  expect (happening.as_load() is not none)
    == (happening is :loaded(_, _) | :loaded_on_order(_, _, _))
}
