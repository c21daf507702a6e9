import ./samples { entry, job, part, shop }
import ./workshop { Name, Workshop }
import ./queue { Queue }

fn finishes(workshop: Workshop) -> List<Bool> {
  Queue(workshop).finishes(workshop.repairs.size, Set())
}

test "sixty assemblies that all differ don't take 2^60 tries" {
  numbers = List.filled_by(60, at => Name("group {at}"))
  var workshop = shop(
    [
      job("whole", 4, List.filled(30, Name("group"))),
      job("pieces", 3, List.filled(60, Name("valve"))),
      job("one more valve", 2, ["valve"]),
      job("one more group", 1, ["group"]),
    ],
    numbers.map(number => part(number, [part("valve"), part("valve")])),
  )

  workshop.catalog += numbers.map(number => entry(number, "group"))
  expect finishes(workshop) == [true, true, false, false]
}

test "an assembly is counted as the smallest one that fits" {
  spares = [part("group", [part("valve"), part("valve")]), part("group", [part("cam")])]
  expect finishes(shop([job("A", 2, ["group"]), job("B", 1, ["valve", "valve"])], spares))
    == [true, true]
}

test "pieces that were counted for a job that can't be finished are free again" {
  // There are enough pieces for B, but its cam and valve would spoil the group that it needs.
  spares = [part("group", [part("cam")]), part("group", [part("valve")]), part("pump")]
  repairs = [job("B", 2, ["pump", "cam", "valve", "group"]), job("C", 1, ["pump", "cam", "valve"])]
  expect finishes(shop(repairs, spares)) == [false, true]
}
