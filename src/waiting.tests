import ./samples { complete, job, part, shop, under_warranty }
import ./workshop { Workshop }

fn with_donors_whole(workshop: Workshop) -> List<Reason?> {
  kept_whole = Set.of(List.filled_by(workshop.donors.size, at => at))
  reasons(Queue(workshop), workshop.donors, kept_whole)
}

test "a part that's nowhere is told apart from one that went to a job ahead" {
  repairs = [
    job("A", 30, ["pump"]),
    job("B", 20, ["cam", "pump"]),
    job("C", 10, ["boiler", "pump", "pump"]),
  ]

  expect with_donors_whole(shop(repairs, [part("pump"), part("cam")]))
    == [none, Reason.parts_spoken_for([1]), Reason.no_part([0, 2])]
}

test "a job that waits for a complete machine doesn't blame the job behind it" {
  repairs = [job("A", 30, ["pump", "boiler"]), job("B", 20, ["pump"])]
  expect with_donors_whole(shop(repairs, [part("pump")], [complete("D", 99, [part("boiler")])]))
    == [Reason.donors_kept_whole([0]), none]
}

test "a machine that the job could do without isn't named" {
  donors = [complete("P", 50, [part("pump")]), complete("both", 99, [part("pump"), part("boiler")])]
  expect with_donors_whole(shop([job("A", 30, ["pump", "boiler"])], [], donors))
    == [Reason.donors_kept_whole([1])]
}

test "a job isn't told that a machine would supply it, if a job ahead would get the part" {
  repairs = [under_warranty(job("W", 0, ["pump"])), job("rich", 5000, ["pump"])]
  expect with_donors_whole(shop(repairs, [], [complete("D", 100, [part("pump")])]))
    == [Reason.donors_kept_whole([0]), Reason.behind_waiting_jobs([0])]
  expect with_donors_whole(shop(repairs, [], [complete("D", 100, [part("pump"), part("pump")])]))
    == [Reason.donors_ruled_out([0]), Reason.donors_ruled_out([0])]
}

test "a machine is only called unjustified if it's worth as much as it would add" {
  repairs = [under_warranty(job("W", 0, ["pump"])), job("rich", 5000, ["pump"])]
  pumps = [part("pump"), part("pump")]
  expect with_donors_whole(shop(repairs, [], [complete("D", 5000, pumps)]))
    == [Reason.donors_kept_whole([0]), Reason.donors_kept_whole([0])]
  expect with_donors_whole(shop(repairs, [], [complete("D", 4999.99, pumps)]))
    == [Reason.donors_ruled_out([0]), Reason.donors_ruled_out([0])]
}
