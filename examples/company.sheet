# A company's plan over ten years, with ten product lines.
months = 120

opening_cash = 1M to 3M
overhead = 190k to 290k
overhead_growth = uniform(0.1% to 0.4%)
tax_rate = uniform(20% to 28%)
discount_rate = 0.5% to 1%
recession = chance(25%)
recession_dip = uniform(10% to 30%)
lawsuit = chance(10%)
lawsuit_cost = 300k to 2M
economy[m] = normal(0.95 to 1.05)

customers_1[0] = 400 to 800
joining_1 = 90 to 180
growth_1 = normal(-0.1% to 1.2%)
churn_1 = uniform(2% to 9%)
price_1 = 51 to 76
margin_1 = uniform(37% to 65%)
rival_1 = chance(50%)
demand_1[m] = 0.85 to 1.15
customers_1[m] = customers_1[m - 1] * (1 - churn_1)
  + (if rival_1 and m > 24 then joining_1 / 2 else joining_1) * (1 + growth_1) ^ m
earnings_1[m] = customers_1[m] * price_1 * margin_1 * demand_1[m]

customers_2[0] = 300 to 600
joining_2 = 30 to 60
growth_2 = normal(-0.4% to 1.3%)
churn_2 = uniform(4% to 6%)
price_2 = 46 to 69
margin_2 = uniform(37% to 58%)
rival_2 = chance(30%)
demand_2[m] = 0.85 to 1.15
customers_2[m] = customers_2[m - 1] * (1 - churn_2)
  + (if rival_2 and m > 60 then joining_2 / 2 else joining_2) * (1 + growth_2) ^ m
earnings_2[m] = customers_2[m] * price_2 * margin_2 * demand_2[m]

customers_3[0] = 300 to 600
joining_3 = 30 to 60
growth_3 = normal(-0.1% to 1.0%)
churn_3 = uniform(4% to 6%)
price_3 = 35 to 52
margin_3 = uniform(36% to 56%)
rival_3 = chance(50%)
demand_3[m] = 0.85 to 1.15
customers_3[m] = customers_3[m - 1] * (1 - churn_3)
  + (if rival_3 and m > 12 then joining_3 / 2 else joining_3) * (1 + growth_3) ^ m
earnings_3[m] = customers_3[m] * price_3 * margin_3 * demand_3[m]

customers_4[0] = 500 to 1000
joining_4 = 60 to 120
growth_4 = normal(-0.2% to 1.2%)
churn_4 = uniform(2% to 7%)
price_4 = 43 to 64
margin_4 = uniform(37% to 59%)
rival_4 = chance(20%)
demand_4[m] = 0.85 to 1.15
customers_4[m] = customers_4[m - 1] * (1 - churn_4)
  + (if rival_4 and m > 48 then joining_4 / 2 else joining_4) * (1 + growth_4) ^ m
earnings_4[m] = customers_4[m] * price_4 * margin_4 * demand_4[m]

customers_5[0] = 300 to 600
joining_5 = 80 to 160
growth_5 = normal(-0.3% to 1.0%)
churn_5 = uniform(4% to 8%)
price_5 = 26 to 39
margin_5 = uniform(38% to 63%)
rival_5 = chance(30%)
demand_5[m] = 0.85 to 1.15
customers_5[m] = customers_5[m - 1] * (1 - churn_5)
  + (if rival_5 and m > 36 then joining_5 / 2 else joining_5) * (1 + growth_5) ^ m
earnings_5[m] = customers_5[m] * price_5 * margin_5 * demand_5[m]

customers_6[0] = 600 to 1200
joining_6 = 60 to 120
growth_6 = normal(-0.4% to 1.4%)
churn_6 = uniform(2% to 9%)
price_6 = 52 to 78
margin_6 = uniform(33% to 62%)
rival_6 = chance(50%)
demand_6[m] = 0.85 to 1.15
customers_6[m] = customers_6[m - 1] * (1 - churn_6)
  + (if rival_6 and m > 24 then joining_6 / 2 else joining_6) * (1 + growth_6) ^ m
earnings_6[m] = customers_6[m] * price_6 * margin_6 * demand_6[m]

customers_7[0] = 700 to 1400
joining_7 = 80 to 160
growth_7 = normal(-0.3% to 1.0%)
churn_7 = uniform(3% to 6%)
price_7 = 50 to 75
margin_7 = uniform(32% to 62%)
rival_7 = chance(40%)
demand_7[m] = 0.85 to 1.15
customers_7[m] = customers_7[m - 1] * (1 - churn_7)
  + (if rival_7 and m > 48 then joining_7 / 2 else joining_7) * (1 + growth_7) ^ m
earnings_7[m] = customers_7[m] * price_7 * margin_7 * demand_7[m]

customers_8[0] = 200 to 400
joining_8 = 30 to 60
growth_8 = normal(-0.3% to 1.5%)
churn_8 = uniform(4% to 9%)
price_8 = 45 to 67
margin_8 = uniform(40% to 55%)
rival_8 = chance(30%)
demand_8[m] = 0.85 to 1.15
customers_8[m] = customers_8[m - 1] * (1 - churn_8)
  + (if rival_8 and m > 60 then joining_8 / 2 else joining_8) * (1 + growth_8) ^ m
earnings_8[m] = customers_8[m] * price_8 * margin_8 * demand_8[m]

customers_9[0] = 500 to 1000
joining_9 = 90 to 180
growth_9 = normal(-0.2% to 1.4%)
churn_9 = uniform(4% to 7%)
price_9 = 15 to 22
margin_9 = uniform(36% to 61%)
rival_9 = chance(40%)
demand_9[m] = 0.85 to 1.15
customers_9[m] = customers_9[m - 1] * (1 - churn_9)
  + (if rival_9 and m > 48 then joining_9 / 2 else joining_9) * (1 + growth_9) ^ m
earnings_9[m] = customers_9[m] * price_9 * margin_9 * demand_9[m]

customers_10[0] = 600 to 1200
joining_10 = 70 to 140
growth_10 = normal(-0.1% to 1.3%)
churn_10 = uniform(4% to 7%)
price_10 = 57 to 85
margin_10 = uniform(38% to 56%)
rival_10 = chance(50%)
demand_10[m] = 0.85 to 1.15
customers_10[m] = customers_10[m - 1] * (1 - churn_10)
  + (if rival_10 and m > 12 then joining_10 / 2 else joining_10) * (1 + growth_10) ^ m
earnings_10[m] = customers_10[m] * price_10 * margin_10 * demand_10[m]

earnings[m] = earnings_1[m] + earnings_2[m] + earnings_3[m] + earnings_4[m] + earnings_5[m]
  + earnings_6[m] + earnings_7[m] + earnings_8[m] + earnings_9[m] + earnings_10[m]
before_tax[m] = earnings[m] * economy[m] * (if recession and m > 36 then 1 - recession_dip else 1)
  - overhead * (1 + overhead_growth) ^ m - (if lawsuit and m == 30 then lawsuit_cost else 0)
profit[m] = if before_tax[m] > 0 then before_tax[m] * (1 - tax_rate) else before_tax[m]
cash[0] = opening_cash
cash[m] = cash[m - 1] + profit[m]
discounted[m] = profit[m] / (1 + discount_rate) ^ m
worth = sum(discounted)
runs_out = min(cash) < 0

show cash, worth, runs_out
