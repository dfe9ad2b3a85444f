// The day's plan, as the slots and the clerk share it.
import tasks
import ./day { Day }

pub shared port Desk = Day {
  start_load,
  give_up,
  mark_sent,
  mark_unavailable,
  retry_books,
  label_on,
  books_on,
  see,
  mark_put_back,
  waiting_list,
}

// Wake this after any change that may give an idle cartridge something to carry.
pub const plan_changed = tasks.Notify.new()
