// The trips that the command line asks for, each written as COMPRESSOR@TIME.
import time
import ./lab { Lab, Mistake }
import ./plant { Trip }
import ./units { Minutes, show_time }

// Returns them in order of time, each with its compressor's declared spelling.
pub fn read(arguments: [Text], lab: Lab) -> List<Trip> {
  directory = lab.compressor_directory()
  var trips = arguments.map(argument => parse(argument)).sorted_by(trip => trip.minute)
  var latest = Map<Text, Minutes>()
  for edit trip in trips {
    position = directory.find(trip.compressor)
      else fail Mistake { message: "--trip: there's no compressor named {trip.compressor}" }
    compressor = lab.compressors[position]
    trip.compressor = compressor.name

    // A stopped compressor can't trip, and in any minute a trip comes before a restart.
    if latest.get(trip.compressor) is some(earlier)
        and trip.minute - earlier <= compressor.restart_minutes {
      fail Mistake {
        message: "--trip: at {show_time(trip.minute)}, {trip.compressor} is still stopped from its "
          + "trip at {show_time(earlier)}",
      }
    }

    latest[trip.compressor] = trip.minute
  }

  trips
}

fn parse(argument: Str) -> Trip {
  (compressor, some(time_text)) = argument.cut_last('@') else fail malformed(argument)
  minute = parse_minutes(time_text) else fail malformed(argument)
  Trip { compressor, minute }
}

fn parse_minutes(text: Str) -> Minutes? {
  duration = try time.parse_duration(text)
  if duration.round_down(1m) != duration { return none }
  Minutes.of(duration / 1m)
}

fn malformed(argument: Str) -> Mistake {
  Mistake {
    message: "--trip {argument}: expected a compressor and a time in whole minutes, as in north@1h30m",
  }
}
