Santos 2.10
