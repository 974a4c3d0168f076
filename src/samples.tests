// Values that several modules' tests share.
import ./appointment { Booking, Minute }
import ./day_file { Reading }

pub const header = "id,start,minutes,room,therapist,client,status\n"

pub fn at(time: Str) -> Minute {
  appointment.parse_time(time) else panic("{time} isn't a time")
}

// The widths that generated tests draw.
pub type DisplayWidth = Size where 12 <= it <= 80

// Mrs Lee's row, up to the comma before its status.
pub const lee = "1,10:00,60,2,Ana,Mrs Lee"

pub fn lee_booking() -> Booking {
  Booking { id: "1", start: 600, length: 60, room: "2", therapist: "Ana", client: "Mrs Lee" }
}

pub fn file_of(rows: Str) -> Reading { day_file.parse("{header}{rows}") }

// At 11:16, this has three notices and no overrun.
pub const piled_up_day = """
  1,10:00,60,2,Ana,Mrs Lee,done
  2,10:30,45,1,Ben,Ms Varga,started 10:35
  3,11:00,30,3,Carla,Mr Diaz,arrived
  4,11:10,60,2,Ana,Dr Shah,
  5,13:00,90,1,Ben,Mrs Novak,
  """

// The rows of example/day.csv.
pub const example_day = """
  1,9:00,45,1,Ben,Mr Okafor,done
  2,10:00,60,2,Ana,Mrs Lee,started
  3,10:30,45,1,Ben,Ms Varga,started 10:35
  4,11:00,30,3,Carla,Mr Diaz,arrived
  5,11:15,60,2,Ana,Dr Shah,
  6,13:00,90,1,Ben,Mrs Novak,
  """

// The example day's two notices at 11:02.
pub const lee_overrun = "Overrun 2 min Room 2 Ana Mrs Lee"
pub const diaz_arrival = "Arrived Carla 11:00 Room 3 Mr Diaz"
