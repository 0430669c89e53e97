import ./reading { read_measurement }

fn cause_of(shown: Str, exact: Str) -> Cause {
  compare(read_measurement(shown), read_measurement(exact).quantity())
}

expect cause_of("14.4 m/s", "14.37 m") == :dimension
expect cause_of("0", "20 °C") == :bare_temperature
expect cause_of("-14.4 m", "14.37 m") == :sign
expect cause_of("14.4 km", "14.37 m") == :left_in_si
expect cause_of("0.144 m", "14.37 m") == :power_of_ten(-2)
expect cause_of("14.3 m", "14.37 m") == :last_digit
expect cause_of("41.4 m", "14.37 m") == :unexplained
expect cause_of("0 m", "0.01 m") == :unexplained
