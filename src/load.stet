// The fixed load that a string is discharged at, as a logger records it.

pub type Amps = Decimal(6)

// The sign is whichever the logger gives a discharge.
pub type LoadAmps = Amps where -100_000 <= it <= 100_000 and it != 0

// `column` names the recording's column of current.
pub data Load { amps: LoadAmps, column: Text }

// Whether a current is within 2% of the load, inclusive.
pub fn Load.is_met_by(self, current: Amps) -> Bool {
  claim result == (100 * (current.units - @amps.units).abs() <= 2 * @amps.units.abs())

  // A logger may write any number, so nothing is worked out from `current`.
  margin = @amps.units.abs() / 50
  @amps.units - margin <= current.units <= @amps.units + margin
}
