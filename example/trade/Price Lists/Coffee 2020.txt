Santos 2.45
