import ./samples { complete, job, part, shop }
import ./workshop { Workshop }

fn with_donors_whole(workshop: Workshop) -> List<Reason?> {
  kept_whole = Set.of(List.filled_by(workshop.donors.size, at => at))
  reasons(Queue(workshop), kept_whole)
}

test "a part that's nowhere is told apart from one that went to a job ahead" {
  repairs = [
    job("A", 30, ["pump"]),
    job("B", 20, ["cam", "pump"]),
    job("C", 10, ["boiler", "pump", "pump"]),
  ]

  expect with_donors_whole(shop(repairs, [part("pump"), part("cam")]))
    == [none, Reason.parts_spoken_for([1]), Reason.no_part([0, 2])]
}

test "a job that waits for a complete machine doesn't blame the job behind it" {
  repairs = [job("A", 30, ["pump", "boiler"]), job("B", 20, ["pump"])]
  expect with_donors_whole(shop(repairs, [part("pump")], [complete("D", 99, [part("boiler")])]))
    == [Reason.donors_kept_whole([0]), none]
}

test "a machine that the job could do without isn't named" {
  donors = [complete("P", 50, [part("pump")]), complete("both", 99, [part("pump"), part("boiler")])]
  expect with_donors_whole(shop([job("A", 30, ["pump", "boiler"])], [], donors))
    == [Reason.donors_kept_whole([1])]
}
