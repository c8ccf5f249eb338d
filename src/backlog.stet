// One turn of counting. It's read from the store, worked out with no change open, and then saved.
import ./books { Batch, Books }
import ./floor { Event }
import ./layout { Layout }
import ./schedule { Schedule }

// How far the counting has got. Events are numbered from 1, and counted in that order.
pub data Progress { shift_start: Moment, counted_until: Moment, events_counted: Int }

pub fn Progress.of(books: Books, events_counted: Int) -> Progress {
  Progress {
    shift_start: books.tally.start,
    counted_until: books.tally.counted_until,
    events_counted,
  }
}

// The oldest waiting events, and how far they can be counted without the rest.
pub data Backlog { books: Books, events_counted: Int, events: List<Event>, until: Moment }

// Only `Backlog.count` makes one, so its books and its batch belong together.
pub type Count {
  pub readonly since: Progress,
  pub readonly books: Books,
  pub readonly batch: Batch,
  pub readonly time_zone: Text,
}
  claim @books.tally.start >= @since.shift_start and @batch.is_in_shift(@since.shift_start)

pub fn Backlog.count(self, layout: Layout, schedule: Schedule) -> Count {
  claim result.since == Progress.of(@books, @events_counted)

  var books = copy @books
  batch = books.count(layout, schedule, @events, @until)
  Count {
    since: Progress.of(@books, @events_counted),
    books,
    batch,
    time_zone: schedule.zone_name(),
  }
}
