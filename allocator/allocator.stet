// Matches students to textbook copies in editions that their courses accept.

pub module

import ./desk

pub type Desk = desk.Desk
pub type Reservation = desk.Reservation
pub type Status = desk.Status
pub type BadRecord = desk.BadRecord
