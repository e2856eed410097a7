// What the hall says about itself.
import ./deal { Note }
import ./naming { Title }

pub table Zone | label: Str | iana_name: Str {
  eastern      | "Eastern"  | "America/New_York"
  central      | "Central"  | "America/Chicago"
  mountain     | "Mountain" | "America/Denver"
  arizona      | "Arizona"  | "America/Phoenix"
  pacific      | "Pacific"  | "America/Los_Angeles"
  alaska       | "Alaska"   | "America/Anchorage"
  hawaii       | "Hawaii"   | "Pacific/Honolulu"
}

pub data HallDetails {
  name: Title = "Veterans' Hall",
  about: Note = "",
  how_to_pay: Note = "",
  zone: Zone = :eastern,
}
