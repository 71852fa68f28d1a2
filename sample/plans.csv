plan,price
basic,9.00
team,30.00
business,62.00
