// Makes and saves each rider's card, and then reports on the batch.
part of main

type Outcome = made(List<Usage>) | refused(Text)

spec fn usages_in(outcome: Outcome) -> [Usage] {
  if outcome is :made(usages) { usages } else { [] }
}

// Returns whether every rider got a card.
fn make_cards(batch: Batch, out: io.Folder) -> Bool {
  claim before save_card(card, _, _) {
    rules.is_card_for(card, batch.design.layout, batch.design.short_length, batch.design.margin)
      and save_report never called
  }

  // The report has a row for each side that was saved, in order, and the summary adds up the same.
  claim before save_report(usages, has_back, folder) {
    identical(folder, out)
      and has_back == batch.design.layout.has_back()
      and any make_each_card(asked, into) returned made {
        identical(asked, batch)
          and identical(into, out)
          and usages == made.flat_map(outcome => usages_in(outcome))
      }
  }

  claim before io.write_stdout(text) {
    any save_report(usages, has_back, _) returned _ {
      text == report.summary(usages, batch.design.layout.width, has_back).bytes
    }
  }

  claim if succeeds { save_report returned _ and io.write_stdout returned _ }
  claim make_each_card.calls.size <= 1
  claim never uses save_card except [make_each_card]

  var usages = List<Usage>()
  outcomes = make_each_card(batch, out)
  for at, outcome in outcomes {
    invariant usages == outcomes[..at].flat_map(each => usages_in(each))

    match outcome {
      :made(printed) => usages.extend(printed)
      :refused(reason) => complain(reason)
    }
  }

  save_report(usages, batch.design.layout.has_back(), out)
  io.write_stdout(report.summary(usages, batch.design.layout.width, batch.design.layout.has_back()))
  outcomes.all(outcome => outcome is :made(_))
}

fn make_each_card(batch: Batch, out: io.Folder) -> List<Outcome> {
  claim never uses save_card except [make_card]
  claim if succeeds {
    result.size == batch.riders.size and make_card.calls.size == result.size
  }

  claim if succeeds {
    every at, rider in batch.riders {
      any make_card(from, asked, into) returned outcome {
        identical(from, batch) and asked == rider and identical(into, out) and outcome == result[at]
      }
    }
  }

  cores.map(batch.riders, rider => make_card(batch, rider, out))
}

fn make_card(batch: Batch, rider: Rider, out: io.Folder) -> Outcome {
  claim before save_card(card, _, number) {
    rules.shows_the_rider(card, batch.design.layout, batch.design.margin, rider.cells)
      and number == rider.number
  }

  claim before save_card(_, _, _) { rules.is_somebody(batch.design.layout, rider.cells) }

  // A card that's saved is counted as it is, and a refused rider leaves nothing in the folder.
  claim if succeeds {
    match result {
      :made(usages) => save_card.calls.size == 1 and any save_card(card, _, _) returned _ {
        report.are_usages_of(usages, rider.number, card)
      }
      :refused(_) => save_card never called
    }
  }

  name = report.card_name(rider.number)
  card = {
    blanks.check(batch.design.layout, rider.cells)
    batch.design.card_for(rider.cells, file => load_picture(batch.pictures, file))
  } catch problem {
    return :refused("card {name} (riders line {rider.line}) wasn't made: {problem.message}")
  }

  save_card(card, out, rider.number)
  :made(report.usages_of(rider.number, card))
}
