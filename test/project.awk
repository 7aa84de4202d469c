# Writes a cost estimate with 501 inputs: 225 items, 25 risks and inflation.
BEGIN {
  for (i = 1; i <= 225; i++) {
    quantity = 5 + i * 137 % 496
    price = 10 + i * 311 % 891
    print "quantity_" i " = " quantity " to " quantity + int(quantity * (25 + i * 7 % 75) / 100)
    print "price_" i " = " price " to " price + int(price * (20 + i * 13 % 80) / 100)
    print "item_" i " = quantity_" i " * price_" i
  }

  for (i = 1; i <= 25; i++) {
    damage = 50 + i * 173 % 851
    print "happens_" i " = chance(" 2 + i * 11 % 39 "%)"
    print "damage_" i " = " damage "k to " 3 * damage "k"
    print "risk_" i " = if happens_" i " then damage_" i " else 0"
  }

  print "inflation = 1.02 to 1.12"
  print "subtotal = item_1"
  for (i = 2; i <= 225; i++) print "  + item_" i
  for (i = 1; i <= 25; i++) print "  + risk_" i
  print "total = subtotal * inflation"
}
