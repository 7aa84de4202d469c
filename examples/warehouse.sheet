# What will it cost to build? In a hot market, everything is dearer at once.
market = link(50%)

steel = 400k to 900k with market
concrete = 300k to 500k with market
labor = 600k to 1M with market
strike = chance(10%) with market
discount = uniform(2% to 8%) against market
permits = 50k to 150k

cost = (steel + concrete) * (1 - discount) + labor + strike * 250k + permits
