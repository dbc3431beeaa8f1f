import codec
import ./chip { Chip }
import ./helpers { ann, first, join, rule, separate, stamped, visa, write }
import ./record { Action }

test "a journal returns what was saved" (batches: List<List<Change>>) with Flash = Chip() {
  var journal = open().0
  for batch in batches { journal.append(batch) }
  expect open().1 == batches.flat_map(batch => batch)
}

test "a power cut keeps all of a batch or none, and the journal goes on from there" {
  changes = stamped(List.filled_by(4, at => write(ann(at + 1), 1, 5, "Tesco")))
  var kept = 0
  for seed in 0..200 {
    var flash = Chip()
    with Flash = edit flash {
      var journal = open().0
      journal.append(changes[..1])
    }

    flash.cut_next_write(seed)
    with Flash = edit flash {
      var journal = open().0
      expect journal.append(changes[1..3]) fails PowerCut {}

      (reopened, found) = open()
      expect found == changes[..1] or found == changes[..3]
      if found.size == 3 { kept += 1 }

      journal = copy reopened
      journal.append(changes[3..])
      expect open().1 == found + changes[3..]
    }
  }

  expect 0 < kept < 200
}

test "a journal from before there were rules still opens" with Flash = Chip() {
  hex = """
    beec376e0000000000000120a502c60d9bea82d8c62cf50043616e6ec17a2182b71ad85d842b08cc39ee485e
    8d19565119d00745546573636f44666f6f6482766b2cf50143616e6e82d8c62cf50143616e6ec19b96a1042b
    08cc3978d1b3f719575119d007447669736145544553434f82d8c62cf50243616e6ec2128fc1fc0182fc01a1
    eb842b08cc3978d1b3f719575119d007447669736145544553434f01c12cc00082d8c62cf50343616e6ec173
    3e82fc01501d82fc01a1eb842b08cc3978d1b3f719575119d007447669736145544553434f0182766b2cf501
    43616e6e82d8c62cf50443616e6ec15b7582f52606b382fc01501d82fc01a1eb842b08cc3978d1b3f7195751
    19d007447669736145544553434f0182766b2cf50143616e6ea102d8c62cf50343616e6e
    """

  _ = Flash.write(0, codec.from_hex(hex.replace("\n", "")) else panic("this is hex"))
  line = first(visa(5, 20, "TESCO"))
  expect open().1 == stamped([
    write(ann(1), 4, 20, "Tesco"),
    :statement([line.line]),
    :correct(:line(line), :removed(false)),
    separate(ann(1), line),
    join(ann(1), line, [3]),
  ])
}

test "a journal from before there were tip rules still opens" with Flash = Chip() {
  hex = """
    e2c8701900000000000000aba602c60d9bea82d8c62cf50043616e6ec1fdbc823ae33df6c15e8d4366756e61
    4374666c82d8c62cf50143616e6ec1fdbc823ae33df6c07c66614374666c82d8c62cf50243616e6ec1fdbc82
    3ae33df6c1ee484454756265614374666c82d8c62cf50343616e6ec1401982503b3df6c05e8d614374666c82
    d8c62cf50443616e6ec1401982503b3df6c07c66614374666c82d8c62cf50543616e6ec1401982503b3df6c0
    ee48614374666c
    """

  _ = Flash.write(0, codec.from_hex(hex.replace("\n", "")) else panic("this is hex"))
  given = [rule("tfl", :category("fun")), rule("tfl", :ignore), rule("tfl", :shop("Tube"))]
  expect open().1
    == stamped(given.map(each => Action.rule(each)) + given.map(each => Action.forget(each.id())))
}
