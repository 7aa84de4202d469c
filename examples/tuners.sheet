# How many piano tuners work in Chicago?
people = 2.5M to 3M
pianos_per_person = 0.5% to 4%
tunings_per_piano = 0.3 to 1.5     # a year
tunings_per_tuner = 500 to 1_000   # a year

tuners = people * pianos_per_person * tunings_per_piano / tunings_per_tuner
