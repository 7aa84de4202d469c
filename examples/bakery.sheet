# Will a new bakery have cash left after two years?
months = 24

savings = 120k
fit_out = 50k to 90k
rent = 3_200                       # a month, and already agreed
wages = 7k to 9k                   # a month
spend = 6 to 9                     # per visit
ingredients = uniform(28% to 36%)  # of takings

# Regulars come about eight times a month. New ones join, and some drift away.
joining = 30 to 70
leaving = 6% to 14%
rival_opens = chance(30%)
regulars[0] = 80 to 200
regulars[m] = regulars[m - 1] * (1 - leaving)
  + (if rival_opens and m > 12 then joining / 2 else joining)

weather[m] = 0.85 to 1.15          # drawn afresh each month
takings[m] = regulars[m] * 8 * spend * weather[m]

cash[0] = savings - fit_out
cash[m] = cash[m - 1] + takings[m] * (1 - ingredients) - rent - wages
runs_out = min(cash) < 0

show cash, runs_out
