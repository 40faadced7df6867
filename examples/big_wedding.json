{
  "serve_at": "18:00",
  "cooks": ["Ana", "Ben", "Cleo"],
  "ovens": [
    {"name": "Big oven", "trays": 4, "heats_per_minute": 10, "cools_per_minute": 4},
    {"name": "Small oven", "trays": 3, "heats_per_minute": 15, "cools_per_minute": 5}
  ],
  "cupboard": {"name": "Hot box", "trays": 8, "celsius": 70, "heats_per_minute": 2, "cools_per_minute": 1},
  "dishes": [
    {"name": "Roast chicken", "portions": 96, "portions_per_tray": 16, "recipe": [
      {"task": "Season and truss", "kind": "work", "minutes": 5, "minutes_per_tray": 6, "may_wait": 60},
      {"task": "Roast", "kind": "bake", "minutes": 60, "celsius": 200, "may_wait": 0},
      {"task": "Rest under foil", "kind": "rest", "minutes": 10, "may_wait": 15, "may_hold": 150},
      {"task": "Carve", "kind": "work", "minutes": 3, "minutes_per_tray": 4, "may_wait": 15, "may_hold": 150}
    ]},
    {"name": "Roast potatoes", "portions": 120, "portions_per_tray": 20, "recipe": [
      {"task": "Peel and parboil", "kind": "work", "minutes": 10, "minutes_per_tray": 8, "may_wait": 90},
      {"task": "Roast", "kind": "bake", "minutes": 45, "celsius": 200, "may_wait": 30, "may_hold": 150}
    ]},
    {"name": "Stuffed peppers", "portions": 40, "portions_per_tray": 20, "recipe": [
      {"task": "Stuff", "kind": "work", "minutes": 10, "minutes_per_tray": 10, "may_wait": 120},
      {"task": "Bake", "kind": "bake", "minutes": 30, "celsius": 180, "may_wait": 45, "may_hold": 150}
    ]},
    {"name": "Glazed carrots", "portions": 120, "portions_per_tray": 30, "recipe": [
      {"task": "Peel and glaze", "kind": "work", "minutes": 5, "minutes_per_tray": 8, "may_wait": 120},
      {"task": "Roast", "kind": "bake", "minutes": 25, "celsius": 200, "may_wait": 90, "may_hold": 150}
    ]},
    {"name": "Lasagne", "portions": 60, "portions_per_tray": 15, "recipe": [
      {"task": "Make the sauces", "kind": "work", "minutes": 35, "may_wait": 60},
      {"task": "Layer", "kind": "work", "minutes": 5, "minutes_per_tray": 6, "may_wait": 120},
      {"task": "Bake", "kind": "bake", "minutes": 45, "celsius": 180, "may_wait": 0},
      {"task": "Let it set", "kind": "rest", "minutes": 15, "may_wait": 90, "may_hold": 150}
    ]},
    {"name": "Dinner rolls", "portions": 120, "portions_per_tray": 30, "recipe": [
      {"task": "Knead", "kind": "work", "minutes": 15, "may_wait": 0},
      {"task": "Rise", "kind": "rest", "minutes": 60, "may_wait": 15},
      {"task": "Shape", "kind": "work", "minutes": 2, "minutes_per_tray": 6, "may_wait": 0},
      {"task": "Prove", "kind": "rest", "minutes": 30, "may_wait": 10},
      {"task": "Bake", "kind": "bake", "minutes": 15, "celsius": 200, "may_wait": 180}
    ]},
    {"name": "Spinach quiche", "portions": 64, "portions_per_tray": 16, "recipe": [
      {"task": "Line and fill", "kind": "work", "minutes": 10, "minutes_per_tray": 8, "may_wait": 30},
      {"task": "Bake", "kind": "bake", "minutes": 35, "celsius": 180, "may_wait": 0},
      {"task": "Cool", "kind": "rest", "minutes": 20, "may_wait": 240},
      {"task": "Slice", "kind": "work", "minutes": 2, "minutes_per_tray": 3, "may_wait": 60}
    ]},
    {"name": "Apple crumble", "portions": 120, "portions_per_tray": 20, "recipe": [
      {"task": "Peel and top", "kind": "work", "minutes": 10, "minutes_per_tray": 8, "may_wait": 60},
      {"task": "Bake", "kind": "bake", "minutes": 40, "celsius": 180, "may_wait": 300}
    ]},
    {"name": "Poached salmon", "portions": 60, "portions_per_tray": 15, "recipe": [
      {"task": "Trim and wrap", "kind": "work", "minutes": 5, "minutes_per_tray": 5, "may_wait": 30},
      {"task": "Poach", "kind": "bake", "minutes": 25, "celsius": 150, "may_wait": 5},
      {"task": "Chill", "kind": "rest", "minutes": 60, "may_wait": 300},
      {"task": "Garnish", "kind": "work", "minutes": 4, "minutes_per_tray": 4, "may_wait": 45}
    ]},
    {"name": "Almond cake", "portions": 120, "portions_per_tray": 30, "recipe": [
      {"task": "Mix the batter", "kind": "work", "minutes": 20, "may_wait": 10},
      {"task": "Bake", "kind": "bake", "minutes": 40, "celsius": 150, "may_wait": 0},
      {"task": "Cool", "kind": "rest", "minutes": 45, "may_wait": 360},
      {"task": "Ice", "kind": "work", "minutes": 5, "minutes_per_tray": 8, "may_wait": 180}
    ]},
    {"name": "Green salad", "portions": 120, "portions_per_tray": 30, "recipe": [
      {"task": "Wash and chop", "kind": "work", "minutes": 5, "minutes_per_tray": 7, "may_wait": 180},
      {"task": "Dress", "kind": "work", "minutes": 5, "may_wait": 15}
    ]},
    {"name": "Gravy", "portions": 120, "portions_per_tray": 60, "recipe": [
      {"task": "Make the stock", "kind": "work", "minutes": 10, "may_wait": 0},
      {"task": "Simmer", "kind": "rest", "minutes": 60, "may_wait": 90},
      {"task": "Thicken", "kind": "work", "minutes": 10, "may_wait": 30, "may_hold": 150}
    ]}
  ]
}
