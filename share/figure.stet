// What the table says about one size.
import ./measures { Volume }
import ./sizes { ColumnWidth }

// A measured cell that an estimate's line is drawn through.
pub data Anchor { width: ColumnWidth, volume: Volume }

pub data Estimate { volume: Volume, narrower: Anchor, wider: Anchor }

pub type Figure = measured(Volume) | estimated(Estimate) | blank

pub fn Figure.volume(self) -> Volume? {
  match self {
    :measured(volume) => volume
    :estimated(estimate) => estimate.volume
    :blank => none
  }
}

// Sentences use this, so that an estimate keeps its label.
pub fn Figure.describe(self) -> Text {
  match self {
    :measured(volume) => "{volume} m³"
    :estimated(estimate) => "an estimated {estimate.volume} m³"
    :blank => "no figure"
  }
}
