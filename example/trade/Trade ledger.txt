Balance 0.00
