{
  "contracts": [
    {"group": "north", "customer": "ACME", "start": "2026-01-01", "periods": 3,
     "overage_price": {"black": 0.01, "color": 0.10}}
  ],
  "machines": [
    {"serial": "M", "model": "CX", "readings": [
      {"date": "2026-01-01", "black": 0, "color": 0},
      {"date": "2026-01-22", "black": 210, "color": 0},
      {"date": "2026-02-11", "black": 410, "color": 0}
    ]},
    {"serial": "N", "model": "DX", "readings": [
      {"date": "2026-01-22", "black": 0, "color": 0},
      {"date": "2026-02-01", "black": 0, "color": 50},
      {"date": "2026-03-01", "black": 0, "color": 200}
    ]}
  ],
  "history": [
    {"type": "added", "date": "2026-01-01", "serial": "M", "group": "north", "department": "Sales",
     "monthly_allowance": {"black": 0, "color": 100}},
    {"type": "replaced", "date": "2026-01-22", "serial": "M", "by": "N", "collected": "2026-02-11"}
  ]
}
