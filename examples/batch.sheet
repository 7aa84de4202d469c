# What will each good part from the next batch cost?
parts = 5k
yield = 60% to 95% at most 100%
delay = normal(2 to 20) at least 0   # in days
cost_of_a_day = 300 to 500

cost_each = (40k + delay * cost_of_a_day) / (parts * yield)

show yield, cost_each
