{ "letters": 6, "marker": "~", "first_number": 1, "last_number": 999999 }
