expect just_above(:float(-F64.max_value()), :float(F64.max_value())) == :float(0.0)

expect just_above(:float(F64.max_value() / 2.0), :float(F64.max_value())) is :float(x)
  and x.is_finite()

expect just_above(:float(1.0), :float(2.0)) == :float(1.5)
