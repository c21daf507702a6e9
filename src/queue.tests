import ./samples { complete, job, opened, part, promised, shop, under_warranty }
import ./workshop { Name }

// Each job in the order served, with the place of each part that it gets.
fn served(workshop: Workshop) -> List<Text> {
  queue = Queue(workshop)
  parts = queue.serve(Set())
  List.filled_by(parts.size, at => {
    id = workshop.repairs[queue.jobs[at].repair].id
    items = parts[at] else return "{id} waits"
    places = items.map(item => {
      location = queue.stock.items[item].location
      location.donor.map(donor => "{workshop.donors[donor].serial}") else "spare {location.path}"
    })

    "{id}: {places.join(", ")}"
  })
}

test "the order is by warranty, worth, promised date and entry" {
  repairs = [
    job("unpromised", 100, []),
    job("unpromised too", 100, []),
    promised(job("far off", 100, []), "9999-12-31", 0),
    promised(job("soon", 40, []), "2027-01-31", 60),
    promised(job("dear promise", 1, []), "2030-01-01", 500),
    under_warranty(job("warranty", 0, [])),
  ]

  expect serving_order(repairs) == [5, 4, 3, 2, 0, 1]
  expect serving_order([]) == []
}

test "a warranty job gets the only pump, whatever the other job pays" {
  repairs = [job("rich", 9000, ["pump"]), under_warranty(job("W", 0, ["pump"]))]
  expect served(shop(repairs, [part("pump")])) == ["W: spare [0]", "rich waits"]
}

test "a job that would still be missing a part leaves the rest to others" {
  repairs = [under_warranty(job("W", 0, ["pump", "boiler"])), job("R", 10, ["pump"])]
  expect served(shop(repairs, [part("pump")])) == ["W waits", "R: spare [0]"]
}

test "a job gives up the part that it would prefer, if a later job can use no other" {
  repairs = [job("first", 20, ["cam"]), job("second", 10, ["group"])]
  expect served(shop(repairs, [part("group", [part("cam")])], [opened("O", [part("cam")])]))
    == ["first: O", "second: spare [0]"]
}

test "a spare that making room has freed is used before a donor's part" {
  // The valve comes from O while the spare group is held whole. Then the cam splits that group.
  repairs = [job("A", 30, ["group"]), job("B", 20, ["valve"]), job("C", 10, ["cam"])]
  spares = [part("group", [part("cam"), part("valve")])]
  expect served(shop(repairs, spares, [opened("O", [part("group"), part("valve")])]))
    == ["A: O", "B: spare [0, 1]", "C: spare [0, 0]"]
}

test "donors are in one cluster if a job, a kind of part or a spare assembly links them" {
  kinds: List<Name> = ["pump", "pump", "boiler", "group", "cam"]
  donors = List.filled_by(5, at => complete("D{at}", 1, [part(kinds[at])]))
  separate = List.filled_by(5, at => job("R{at}", 9, [kinds[at]]))
  all = [0, 1, 2, 3, 4]
  expect Queue(shop(separate, [], donors)).clusters(all) == [[0, 1], [2], [3], [4]]
  expect Queue(shop(separate, [part("group", [part("cam")])], donors)).clusters(all)
    == [[0, 1], [2], [3, 4]]
  expect Queue(shop(separate + [job("both", 9, ["boiler", "pump"])], [], donors)).clusters(all)
    == [[0, 1, 2], [3], [4]]
  expect Queue(shop(separate + [job("never", 9, ["boiler", "pump", "valve"])], [], donors))
      .clusters(all)
    == [[0, 1], [2], [3], [4]]
}

test "a second assembly isn't spoiled for a piece that the first one has" {
  spares = [part("boiler", [part("valve")]), part("group", [part("cam"), part("valve")])]
  expect served(shop([job("R", 10, ["cam", "valve"])], spares)) == ["R: spare [1, 0], spare [1, 1]"]
}
