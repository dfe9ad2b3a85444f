{"serial": "C101", "capacity": 60}
