expect change(-65) == "-1h 05m" and change(0) == "none" and change(5) == "+0h 05m"
