// The wording of what's printed.
import ./catalog { Book }
import ./day { Shipment }

pub fn label(shipment: Shipment) -> Text {
  load = shipment.load
  var text = "{load.name}\n{load.address.join("\n")}\n\n"
  text += "Label {shipment.number}, {shipment.date}\nCartridge {load.serial}, slot {load.slot}\n"
  for at, book in load.books { text += "{at + 1}. {describe(book)}\n" }
  text
}

fn describe(book: Book) -> Text {
  volume = if book.volume is some(place) { ", volume {place.number}" } else { "" }
  "{book.title}{volume} [{book.id}]"
}
