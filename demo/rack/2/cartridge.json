{"serial": "C102", "capacity": 60}
