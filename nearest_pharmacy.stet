// An offline index of the nearest open pharmacy, for every street corner and minute of the week.
//
// `Index.build` makes one from a road map and the pharmacies' hours, and `Index.nearest_open`
// answers a lookup. One that's built with distances also answers `Index.soonest_trip`. `to_bytes`
// and `Index.from_bytes` carry it to a device that has no map.

pub module

import ./index
import ./roads
import ./saved
import ./trips
import ./week

// A wrapper for Kotlin, Swift or Python can only pass on a type that's declared in a pub module. So
// each of those modules is one, and marks `internal` what only this package uses.

pub type Day = week.Day
pub type Hour = week.Hour
pub type MinuteOfHour = week.MinuteOfHour
pub type Time = week.Time
pub type Minute = week.Minute
pub type Opening = week.Opening

pub type Corner = roads.Corner
pub type Road = roads.Road
pub type Pharmacy = index.Pharmacy

pub type Index = index.Index
pub type OpenPharmacy = index.OpenPharmacy
pub type Trip = trips.Trip

pub type AmbiguousHours = week.AmbiguousHours
pub type BadTime = week.BadTime
pub type BadInput = index.BadInput
pub type UnknownCorner = index.UnknownCorner
pub type BadSpeed = index.BadSpeed
pub type NoDistances = index.NoDistances
pub type BadWaitLimit = index.BadWaitLimit
pub type BadIndex = saved.BadIndex
