// The quantities that the service deals in. All are exact, so no limit is crossed by rounding.

pub type Current = Decimal(3)  // in amps
pub type Energy = Decimal(3)   // in kWh

// A load, a limit or a charger's rating. No home's supply comes near the top of this range.
pub type Amps = Current where 0 <= it <= 1_000
pub type PositiveAmps = Amps where it > 0, "must be more than 0"

// What a car needs in one night, measured at the wall.
pub type Need = Energy where 0 < it <= 1_000

// Between one phase and neutral.
pub type Volts = Int where 1 <= it <= 1_000

// One supply wire, numbered as on the meter.
pub type Phase = Int where 1 <= it <= 3

// The seconds from one reading to the next. Every time zone is a whole number of quarter hours from
// UTC, so these line up with local clocks as well.
pub type Interval = Int where 1 <= it <= 900 and 900 % it == 0, "must divide 900, as 10 and 60 do"

pub type Name = Text where 1 <= it.char_count() <= 200, "must have 1 to 200 characters"

// The house's load on each phase during one interval. It's none where nothing was logged, and for a
// phase that the supply doesn't have.
pub type Load = [Amps?; 3]
