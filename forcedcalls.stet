// Finds the forced calls in a film production's daily call sheets.

pub module

import ./src/shift
import ./src/turnaround

pub type UtcMinute = shift.UtcMinute

pub type Minutes = shift.Minutes
pub type Shift = shift.Shift
pub type ShiftTime = shift.ShiftTime
pub type Turnaround = turnaround.Turnaround
pub type Verdict = turnaround.Verdict
