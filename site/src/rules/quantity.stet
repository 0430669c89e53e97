// A value in SI base units, at full precision.
import ./dimension { Dimension }
import ./noise { Noise }

pub data Quantity { value: F64, dimension: Dimension, noise: Noise = Noise {} }

// Values and units are kept within these sizes, so that no conversion can overflow.
// A float that's far too small becomes zero, so the caller says whether the true value may be zero.
pub fn is_in_range(value: F64, allows_zero: Bool) -> Bool {
  (value == 0.0 and allows_zero) or 1e-200 <= value.abs() <= 1e200
}
