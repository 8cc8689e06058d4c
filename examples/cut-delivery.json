{
  "weeks": 4,
  "store": { "level": 60, "boil_off": 0.5, "reserve": 100 },
  "deliveries": [{ "day": 15, "liters": 400 }],
  "transfer": { "loss_per_fill": 2, "loss_percent": 5 },
  "liquefier": { "delay_days": 5, "daily_limit": 8, "yield_percent": 95 },
  "labs": [
    { "name": "Kapitsa", "recovery_percent": 90 },
    { "name": "Onnes", "recovery_percent": 40 }
  ],
  "instruments": [
    { "name": "NMR 600", "lab": "Kapitsa", "role": "magnet",
      "capacity": 120, "level": 46, "minimum": 40, "boil_off": 2, "cooldown": 600 },
    { "name": "Solenoid", "lab": "Onnes", "role": "magnet",
      "capacity": 100, "level": 42, "minimum": 30, "boil_off": 4, "cooldown": 350 },
    { "name": "SQUID", "lab": "Onnes", "role": "magnet",
      "capacity": 70, "level": 25, "minimum": 15, "boil_off": 5, "cooldown": 90 },
    { "name": "STM", "lab": "Kapitsa", "role": { "experiment": { "start_day": 3, "days": 7 } },
      "capacity": 50, "level": 0, "minimum": 10, "boil_off": 5, "cooldown": 45 },
    { "name": "Fridge", "lab": "Onnes", "role": { "experiment": { "start_day": 8, "days": 10 } },
      "capacity": 90, "level": 0, "minimum": 20, "boil_off": 12, "cooldown": 120 }
  ]
}
