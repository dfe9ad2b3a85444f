// The wording of what's printed.
import time { Date }
import ./catalog { Book }
import ./day { Reason, Shipment, Waiting }

pub fn label(shipment: Shipment) -> Text {
  claim result.starts_with(shipment.load.name)
  claim every book in shipment.load.books { result.contains(describe(book)) }

  load = shipment.load
  var text = "{load.name}\n{load.address.join("\n")}\n\n"
  text += "Label {shipment.number}, {shipment.date}\nCartridge {load.serial}, slot {load.slot}\n"
  for at, book in load.books { text += "{at + 1}. {describe(book)}\n" }
  text
}

pub fn waiting_list(date: Date, readers: [Waiting]) -> Text {
  var text = "Still waiting on {date}: {readers.size.with_noun("reader", "readers")}\n"
  for reader in readers {
    text += "{reader.name} [{reader.id}]: {explain(reader.reason)}\n"
  }

  text
}

fn explain(reason: Reason) -> Text {
  match reason {
    :no_cartridge => "no cartridge was ready in time"
    :copy_failed => "a copy failed, and no other cartridge was ready in time"
    :too_large(book) => "{describe(book)} is too large for today's cartridges"
    :not_fetched(book) => "{describe(book)} couldn't be fetched"
    :not_in_catalog(id) => "book {id} isn't in the catalog"
    :needs(earlier, wish) => "{describe(wish)} has to wait for {describe(earlier)}"
  }
}

fn describe(book: Book) -> Text {
  claim result.starts_with(book.title)

  volume = if book.volume is some(place) { ", volume {place.number}" } else { "" }
  "{book.title}{volume} [{book.id}]"
}
