// Complex numbers, for impedances and for alternating voltages and currents.

import ./network { Impedance }

pub data Complex { real: F64, imaginary: F64 }

pub const zero = Complex { real: 0.0, imaginary: 0.0 }

pub fn ohms(impedance: Impedance) -> Complex {
  Complex {
    real: F64(impedance.resistance_milliohms) / 1000.0,
    imaginary: F64(impedance.reactance_milliohms) / 1000.0,
  }
}

pub fn Complex.plus(self, other: Complex) -> Complex {
  Complex { real: @real + other.real, imaginary: @imaginary + other.imaginary }
}

pub fn Complex.minus(self, other: Complex) -> Complex {
  Complex { real: @real - other.real, imaginary: @imaginary - other.imaginary }
}

pub fn Complex.times(self, other: Complex) -> Complex {
  Complex {
    real: @real * other.real - @imaginary * other.imaginary,
    imaginary: @real * other.imaginary + @imaginary * other.real,
  }
}

pub fn Complex.scaled(self, factor: F64) -> Complex {
  Complex { real: @real * factor, imaginary: @imaginary * factor }
}

pub fn Complex.inverse(self) -> Complex {
  square = @real * @real + @imaginary * @imaginary
  Complex { real: @real / square, imaginary: -@imaginary / square }
}

pub fn Complex.magnitude(self) -> F64 { @real.hypot(@imaginary) }
