import ./samples { january, sample_load }

test "a label has the address, the cartridge and each book in order" {
  expect label(Shipment { number: 12, date: january(7), load: sample_load("s1 x") }) == """
    Ann Lee
    1 Elm St
    Avon

    Label 12, 2027-01-07
    Cartridge A, slot 1
    1. Book s1, volume 1 [s1]
    2. Book x [x]

    """
}

test "the waiting list words each reason" {
  [first, second] = sample_load("s1 s2").books else panic("that's two books")
  reasons: List<Reason> = [
    :no_cartridge,
    :copy_failed,
    :too_large(first),
    :not_fetched(first),
    :not_in_catalog("gone"),
    :needs(first, second),
  ]

  readers = reasons.map(reason => Waiting { id: "ann", name: "Ann", reason })
  expect waiting_list(january(7), readers) == """
    Still waiting on 2027-01-07: 6 readers
    Ann [ann]: no cartridge was ready in time
    Ann [ann]: a copy failed, and no other cartridge was ready in time
    Ann [ann]: Book s1, volume 1 [s1] is too large for today's cartridges
    Ann [ann]: Book s1, volume 1 [s1] couldn't be fetched
    Ann [ann]: book gone isn't in the catalog
    Ann [ann]: Book s2, volume 2 [s2] has to wait for Book s1, volume 1 [s1]

    """
}

test "a label has every line of a long address" {
  var load = sample_load("x")
  load.address = ["c/o Rose House", "Flat 2", "1 Elm St", "Avon", "AV1 2CD"]
  expect label(Shipment { number: 1, date: january(7), load }).lines()[1..6].join("/")
    == load.address.join("/")
}
