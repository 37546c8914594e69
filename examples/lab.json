{
  "tank": { "limit_bar": 10, "start_bar": 2, "recovery_bar_per_minute": 0.05 },
  "compressors": [
    { "name": "north", "restart_minutes": 30 },
    { "name": "south", "restart_minutes": 45 }
  ],
  "cryostats": [
    {
      "name": "alder",
      "compressor": "north",
      "stages": [
        { "name": "precool", "kelvin": 77, "kelvin_per_minute": 2, "hold_minutes": 15,
          "vent": { "rise_bar": 6, "minutes": 20 } },
        { "name": "base", "kelvin": 4.2, "kelvin_per_minute": 0.5 }
      ]
    },
    {
      "name": "birch",
      "compressor": "north",
      "warm_kelvin_per_minute": 2,
      "stages": [
        { "name": "precool", "kelvin": 55, "kelvin_per_minute": 2, "hold_minutes": 10,
          "vent": { "rise_bar": 7, "minutes": 25 } },
        { "name": "base", "kelvin": 3, "kelvin_per_minute": 0.4 }
      ]
    },
    {
      "name": "cedar",
      "compressor": "south",
      "stages": [
        { "name": "precool", "kelvin": 50, "kelvin_per_minute": 1.5 },
        { "name": "condense", "kelvin": 4, "kelvin_per_minute": 1,
          "vent": { "rise_bar": 5, "minutes": 10 } },
        { "name": "base", "kelvin": 0.015, "kelvin_per_minute": 0.05, "hold_minutes": 30 }
      ]
    }
  ]
}
