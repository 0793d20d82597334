{
  "contracts": [
    {"group": "north", "customer": "Acme", "start": "2026-01-01", "periods": 3,
     "overage_price": {"black": 0.01, "color": 0.10},
     "amendments": [
       {"date": "2026-01-15", "overage_price": {"black": 0.01, "color": 0.12}},
       {"date": "2026-03-01", "monthly_allowance": {"black": 0, "color": 20}}
     ],
     "carry_periods": 1}
  ],
  "machines": [
    {"serial": "M", "model": "CX", "readings": [
      {"date": "2026-01-01", "black": 0, "color": 0},
      {"date": "2026-02-01", "black": 0, "color": 20},
      {"date": "2026-03-01", "black": 0, "color": 50},
      {"date": "2026-04-01", "black": 0, "color": 450}
    ]}
  ],
  "history": [
    {"type": "added", "date": "2026-01-01", "serial": "M", "group": "north", "department": "Sales",
     "monthly_allowance": {"black": 1000, "color": 100}},
    {"type": "resized", "date": "2026-03-01", "serial": "M",
     "monthly_allowance": {"black": 1000, "color": 200}}
  ]
}
