// Who is still waiting at the end of the day, and why.
part of day

pub type Reason =
  | no_cartridge
  | copy_failed
  | too_large(Book)
  | not_fetched(Book)
  | not_in_catalog(id: Text)
  | needs(earlier: Book, wish: Book)

pub data Waiting { id: Text, name: Text, reason: Reason }

spec fn Account.is_owed(self) -> Bool {
  @sent_today < @reader.cartridges_per_day and any wish in @wishes { not @had.has(wish) }
}

pub fn Day.waiting_list(self) -> List<Waiting> {
  claim every id, account in @accounts { account.is_owed() == result.any(each => each.id == id) }

  var list = List<Waiting>()
  for id, account in @accounts {
    if account.sent_today >= account.reader.cartridges_per_day { continue }
    if account.wishes.all(wish => account.had.has(wish)) { continue }
    list.push(Waiting { id, name: account.reader.name, reason: @reason_for(account) })
  }

  list
}

// If no wish could have been sent, this gives what's in the way of the first.
fn Day.reason_for(self, account: Account) -> Reason {
  var obstacles = List<Reason>()
  for wish in account.wishes {
    if account.had.has(wish) { continue }
    obstacle = @obstacle_to(account, wish) else {
      return if account.failed_copies > 0 { :copy_failed } else { :no_cartridge }
    }

    obstacles.push(obstacle)
  }

  obstacles.first() else panic("a waiting reader has an unfilled wish")
}

fn Day.obstacle_to(self, account: Account, wish: Str) -> Reason? {
  book = @catalog.books.get(wish) else return :not_in_catalog(wish)
  if @catalog.first_missing(book, account.had) is some(earlier) { return :needs(earlier, book) }
  if @unavailable.has(wish) { return :not_fetched(book) }
  if @largest_capacity is some(largest) and book.size > largest { return :too_large(book) }
  none
}
