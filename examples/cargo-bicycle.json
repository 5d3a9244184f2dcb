{
  "order": 5,
  "items": [
    {"name": "Cargo bicycle", "stock": 0, "contains": {"Frame set": 1, "Front wheel": 1, "Rear wheel": 1, "Brake set": 2, "Drivetrain": 1, "Cargo box": 1, "Saddle": 1, "Bolt M6": 8}},
    {"name": "Frame set", "stock": 1, "contains": {"Frame": 1, "Fork": 1, "Handlebar": 1, "Steering rod": 1, "Bolt M6": 4}},
    {"name": "Front wheel", "stock": 2, "contains": {"Rim 20 in": 1, "Front hub": 1, "Spoke": 36, "Tire 20 in": 1}},
    {"name": "Rear wheel", "stock": 0, "contains": {"Rim 26 in": 1, "Gear hub": 1, "Spoke": 36, "Tire 26 in": 1}},
    {"name": "Brake set", "stock": 3, "contains": {"Brake caliper": 1, "Brake rotor": 1, "Bolt M5": 8}},
    {"name": "Drivetrain", "stock": 0, "contains": {"Crankset": 1, "Chain": 1, "Pedal": 2}},
    {"name": "Cargo box", "stock": 1, "contains": {"Plywood panel": 5, "Corner bracket": 8, "Bolt M5": 32}},
    {"name": "Frame", "stock": 2, "pack_size": 1, "pack_price": 420.00},
    {"name": "Fork", "stock": 4, "pack_size": 1, "pack_price": 68.00},
    {"name": "Handlebar", "stock": 0, "pack_size": 5, "pack_price": 85.00},
    {"name": "Steering rod", "stock": 1, "pack_size": 2, "pack_price": 54.00},
    {"name": "Rim 20 in", "stock": 0, "pack_size": 2, "pack_price": 46.00},
    {"name": "Rim 26 in", "stock": 3, "pack_size": 2, "pack_price": 52.00},
    {"name": "Front hub", "stock": 1, "pack_size": 1, "pack_price": 31.50},
    {"name": "Gear hub", "stock": 0, "pack_size": 1, "pack_price": 189.00},
    {"name": "Spoke", "stock": 120, "pack_size": 100, "pack_price": 28.00},
    {"name": "Tire 20 in", "stock": 4, "pack_size": 1, "pack_price": 24.90},
    {"name": "Tire 26 in", "stock": 2, "pack_size": 1, "pack_price": 27.90},
    {"name": "Brake caliper", "stock": 2, "pack_size": 2, "pack_price": 79.00},
    {"name": "Brake rotor", "stock": 10, "pack_size": 4, "pack_price": 44.00},
    {"name": "Crankset", "stock": 1, "pack_size": 1, "pack_price": 58.00},
    {"name": "Chain", "stock": 6, "pack_size": 10, "pack_price": 115.00},
    {"name": "Pedal", "stock": 4, "pack_size": 2, "pack_price": 19.50},
    {"name": "Plywood panel", "stock": 7, "pack_size": 6, "pack_price": 96.00},
    {"name": "Corner bracket", "stock": 20, "pack_size": 25, "pack_price": 32.50},
    {"name": "Saddle", "stock": 0, "pack_size": 1, "pack_price": 34.00},
    {"name": "Bolt M5", "stock": 75, "pack_size": 100, "pack_price": 9.80},
    {"name": "Bolt M6", "stock": 30, "pack_size": 50, "pack_price": 7.40}
  ]
}
