// What day it is for her.
import time { Date }
import zone { Zone }
import ./schedule { Day }

pub type Calendar = fixed(Date) | local(Zone)

pub fn Calendar.today(self) -> Day {
  match self {
    :fixed(date) => date.day_number()
    :local(home) => home.to_local(Clock.now()).date.day_number()
  }
}
