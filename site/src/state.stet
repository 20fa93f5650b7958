// The cabinet, which is saved at every change so that an interruption loses nothing.
import locale
import storage
import ./rules/cabinet { Cabinet }
import ./rules/calendar { Day }

pub var today = read_today()

// The area :unsent keeps the latest tap even if the browser is killed. Another tab may have
// seen midnight first, which would otherwise look like the date going back.
live saved = storage.slot(
  "week",
  Cabinet(calendar.sunday_on_or_after(@today)),
  area: :unsent,
  on.outside_change: update_today(),
)

pub live cabinet = as_of(@saved.value, @today)
pub live boxes = @cabinet.boxes_on(@today)
pub live has_several_boxes = @boxes.size > 1
pub live has_kept_box = @boxes.any(box => box.first_day < @cabinet.span.start)
pub live is_unreadable = @saved.is_unreadable

task follow_the_date {
  loop {
    await sleep(1m)
    update_today()
  }
}

pub fn update_today() { @today = read_today() }

fn read_today() -> Day {
  date = locale.local_date(Clock.now()) else panic("the clock has no date")
  calendar.day_from(date) else panic("the clock is centuries out")
}

fn as_of(take current: Cabinet, day: Day) -> Cabinet {
  current.catch_up(day)
  current
}

// Every change goes through here, so none of them can fill a day that has passed.
pub fn change(make_change: pure fn(edit Cabinet)) {
  update_today()
  day = @today
  @saved.change(it => {
    it.catch_up(day)
    make_change(edit it)
  })
}

// Forgets everything but the number of boxes.
pub fn start_over() {
  @saved.set(Cabinet(calendar.sunday_on_or_after(@today), box_count: @cabinet.span.box_count))
}
