// The quantities that the lab is described in. They're exact, so a run never depends on rounding.

pub type Kelvin = Decimal(3)
pub type Bar = Decimal(3)
pub type Minutes = Int where it >= 0, "can't be negative"

pub const room_temperature: Kelvin = 295

pub fn show_kelvin(value: Kelvin) -> Text { "{value.text().without_trailing_zeros()} K" }

pub fn show_bar(value: Bar) -> Text { "{value.text().without_trailing_zeros()} bar" }

// Serves for both a length of time and a time since the start, in a form that --trip reads back.
pub fn show_time(minutes: Minutes) -> Text { "{minutes / 60}h{(minutes % 60).zero_pad(2)}m" }

expect show_kelvin(4.2) == "4.2 K" and show_kelvin(300) == "300 K" and show_bar(0) == "0 bar"

test show_time {
  0    => "0h00m"
  65   => "1h05m"
  6000 => "100h00m"
}
