{
  "serve_at": "18:00",
  "cooks": ["Ana"],
  "ovens": [{"name": "Range", "trays": 4, "heats_per_minute": 10, "cools_per_minute": 5}],
  "dishes": [
    {"name": "Chicken", "portions": 16, "portions_per_tray": 8, "recipe": [
      {"task": "Season", "kind": "work", "minutes": 4, "minutes_per_tray": 3, "may_wait": 60},
      {"task": "Roast", "kind": "bake", "minutes": 50, "celsius": 200},
      {"task": "Rest", "kind": "rest", "minutes": 10, "may_wait": 15}
    ]},
    {"name": "Potatoes", "portions": 16, "portions_per_tray": 10, "recipe": [
      {"task": "Peel", "kind": "work", "minutes": 15, "may_wait": 60},
      {"task": "Roast", "kind": "bake", "minutes": 40, "celsius": 200, "may_wait": 60}
    ]},
    {"name": "Crumble", "portions": 16, "portions_per_tray": 16, "recipe": [
      {"task": "Mix", "kind": "work", "minutes": 10, "may_wait": 60},
      {"task": "Bake", "kind": "bake", "minutes": 30, "celsius": 180, "may_wait": 180}
    ]}
  ]
}
