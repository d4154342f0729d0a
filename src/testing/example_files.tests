// The class in example/, and the rows that several tests add to it.
import ./class_files { Files }

const embedded = embed "../../example/"

pub const example = Files { texts: Map.of(embedded, file => ("{file.0}", file.1.utf8_lossy())) }

// These put her on track.
pub const carla_booked: [Str] = [
  "Carla Reyes,Delta Pump Works,Motor starters,2027-01-11,2027-02-07,150",
  "Carla Reyes,Volt,Inspections,2027-02-08,2027-03-14,200",
  "Carla Reyes,Volt,Conduit,2027-02-08,2027-03-14,60",
]

pub const elin_booked: [Str] = [
  "Elin Berg,Volt,Conduit,2027-06-21,2027-07-20,200",
  "Elin Berg,Volt,Inspections,2027-01-01,2027-01-30,100",
  "Elin Berg,Volt,Conduit,2026-11-01,2026-11-30,160",
]

pub const ben_on_leave: [Str] = ["Ben Okafor,On leave,Conduit,2027-01-08,2027-04-30,0"]

// Whose cells of `other names` aren't blank, and what they have.
pub const other_names: [(Str, Str)] = [
  ("Dev Patel", "Devendra Patel; D. Patel"),
  ("Carla Reyes", "Carla Moreno"),
]

pub const turkish_names: [(Str, Str)] = [("Dev Patel", "Dev Yılmaz; Ali Patel")]
