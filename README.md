# Braking Curve Comparison

Compares a metro line's permitted speeds with those of an older C module. examples/riverside.json
is a study for it to read.
