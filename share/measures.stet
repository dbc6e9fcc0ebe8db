// What's measured on a tree. A form shows the message that follows each `where`.

pub type Centimeters = Decimal(1)
pub type Meters = Decimal(1)

// One of its units is a liter.
pub type CubicMeters = Decimal(3)

// A trunk's diameter at breast height.
pub type Width = Centimeters where 6 <= it <= 152, "Enter a width from 6 to 152 cm."
pub type Height = Meters where 3 <= it <= 60, "Enter a height from 3 to 60 m."
pub type Volume = CubicMeters where 0.001 <= it <= 100, "Enter a volume from 0.001 to 100 m³."
