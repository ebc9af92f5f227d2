{
  "epoch": "2400-01-01",
  "star": { "name": "Ember", "mass_suns": 0.9, "radius_km": 620000 },
  "planets": [
    { "name": "Cinder", "orbit_au": 0.35, "angle_degrees": 200,
      "mass_earths": 0.1, "radius_km": 3000, "safe_height_km": 100 },
    { "name": "Veil", "orbit_au": 0.62, "angle_degrees": 75,
      "mass_earths": 1.4, "radius_km": 7000, "safe_height_km": 400 },
    { "name": "Haven", "orbit_au": 0.95, "angle_degrees": 0,
      "mass_earths": 1, "radius_km": 6400, "safe_height_km": 300 },
    { "name": "Goliath", "orbit_au": 3.1, "angle_degrees": 130,
      "mass_earths": 280, "radius_km": 68000, "safe_height_km": 200000 },
    { "name": "Rime", "orbit_au": 8.2, "angle_degrees": 290,
      "mass_earths": 16, "radius_km": 25000, "safe_height_km": 3000 }
  ]
}
