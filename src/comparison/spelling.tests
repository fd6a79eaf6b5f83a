// How the API spells the model's days, minutes, downtime and extensions.
import json { Json }
import time { Date }
import ../model { Extension, Stop }

pub const weekdays: List<Text> = [
  "monday", "tuesday", "wednesday", "thursday", "friday", "saturday", "sunday",
]

pub fn date_of(day: Int) -> Date {
  Date { year: 2027, month: 3, day: 1 }.plus_days(day) else panic("the model stays near 2027")
}

pub fn wall_time(minutes: Int) -> Text {
  "{(minutes / 60).zero_pad(2)}:{(minutes % 60).zero_pad(2)}"
}

pub fn time_of(minute: Int) -> Text {
  "{date_of(minute / 1440)}T{wall_time(minute % 1440)}:00-03:00"
}

pub fn body_of(stop: Stop) -> Text {
  json.object()
    .put("servers", stop.servers.map(server => server.name))
    .put("start", time_of(stop.start))
    .put("end", time_of(stop.end))
    .put("reason", "a disk")
    .finish()
}

pub data ShownExtension is Json { service: Text, due: Date, count: Int, revised_due: Date }

pub fn json_of(extensions: [Extension]) -> Text {
  json.encode(extensions.map(extension => ShownExtension {
    service: extension.service.name,
    due: date_of(extension.due),
    count: extension.count,
    revised_due: date_of(extension.revised),
  }))
}
