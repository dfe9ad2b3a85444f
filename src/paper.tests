import ./samples { january, sample_load }

test "a label has the address, the cartridge and each book in order" {
  expect label(Shipment { number: 12, date: january(7), load: sample_load("s1 x") }) == """
    Ann Lee
    1 Elm St
    Avon

    Label 12, 2027-01-07
    Cartridge A, slot 1
    1. Book s1, volume 1 [s1]
    2. Book x [x]

    """
}
