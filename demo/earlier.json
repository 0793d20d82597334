{
  "contracts": [
    {"group": "north", "customer": "Acme", "start": "2026-01-01", "periods": 3,
     "overage_price": {"black": 0.01, "color": 0.10}},
    {"group": "south", "customer": "Birch", "start": "2026-01-01", "periods": 3,
     "overage_price": {"black": 0.01, "color": 0.10}}
  ],
  "machines": [
    {"serial": "A", "model": "CX", "readings": [
      {"date": "2026-01-01", "black": 0, "color": 0},
      {"date": "2026-02-01", "black": 500, "color": 200},
      {"date": "2026-03-01", "black": 1500, "color": 600},
      {"date": "2026-03-16", "black": 2000, "color": 800}
    ]},
    {"serial": "B", "model": "DX", "readings": [
      {"date": "2026-03-16", "black": 7, "color": 7},
      {"date": "2026-04-01", "black": 507, "color": 107}
    ]},
    {"serial": "C", "model": "DX", "readings": [
      {"date": "2026-01-01", "black": 0, "color": 0},
      {"date": "2026-02-01", "black": 0, "color": 100},
      {"date": "2026-03-01", "black": 0, "color": 300}
    ]}
  ],
  "history": [
    {"type": "added", "date": "2026-01-01", "serial": "A", "group": "north", "department": "Sales",
     "monthly_allowance": {"black": 1000, "color": 200}},
    {"type": "added", "date": "2026-01-01", "serial": "C", "group": "north", "department": "Design",
     "monthly_allowance": {"black": 0, "color": 100}},
    {"type": "moved", "date": "2026-02-01", "serial": "A", "group": "south", "department": "Legal"},
    {"type": "retired", "date": "2026-03-01", "serial": "C"},
    {"type": "replaced", "date": "2026-03-16", "serial": "A", "by": "B"}
  ],
  "corrections": [
    {"model": "CX", "factor": 0.1}
  ]
}
