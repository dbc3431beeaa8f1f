import ./chip { Chip }
import ./helpers { ann, stamped, write }

test "a journal returns what was saved" (batches: List<List<Change>>) with Flash = Chip() {
  var journal = open().0
  for batch in batches { journal.append(batch) }
  expect open().1 == batches.flat_map(batch => batch)
}

test "a power cut keeps all of a batch or none, and the journal goes on from there" {
  changes = stamped(List.filled_by(4, at => write(ann(at + 1), 1, 5, "Tesco")))
  var kept = 0
  for seed in 0..200 {
    var flash = Chip()
    with Flash = edit flash {
      var journal = open().0
      journal.append(changes[..1])
    }

    flash.cut_next_write(seed)
    with Flash = edit flash {
      var journal = open().0
      expect journal.append(changes[1..3]) fails PowerCut {}

      (reopened, found) = open()
      expect found == changes[..1] or found == changes[..3]
      if found.size == 3 { kept += 1 }

      journal = copy reopened
      journal.append(changes[3..])
      expect open().1 == found + changes[3..]
    }
  }

  expect 0 < kept < 200
}
